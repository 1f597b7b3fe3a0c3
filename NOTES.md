# Notes

## Open questions
- **When are two comments the same?** SPEC.md doesn't define "distinct". Here they're the same if
  they have the same author, date and wording, and are about the same passage. When in doubt, a
  comment is listed twice rather than lost.
- **Do the current draft's own comments belong in the table?** Here they do, since reviewers' copies
  may carry them too.

## Rules that must always hold
1. Every distinct comment appears exactly once in the response table.
2. A comment's wording is never changed.
3. Adding comments never alters the chapter's text.
4. A passage with two equally good new locations is left for an editor.
5. A comment on a passage that's gone isn't attached to another one. It's listed with its original
   quotation.
6. A run never overwrites anybody's work, and never leaves half a result.
