# Notes

## Open questions
None.

## Rules that must always hold
1. Every distinct comment appears exactly once in the response table, also when an annotated draft is
   collated again.
2. A comment's wording is never changed, in the table or in the margin.
3. Adding comments never alters the chapter's text or how it looks, whatever names the files' styles
   have. A proposal appears only in the table.
4. A passage with two equally good new locations is left for an editor.
5. Unless an editor says so, a comment isn't put on another sentence or cell that its reviewer's copy
   already had, and one on a passage that's gone isn't attached to another. Its row keeps the words that
   its reviewer saw.
6. A run never overwrites anybody's work, and never leaves half a result.
7. No response is lost, reworded or put beside another comment, and no row's number passes to another
   comment.
8. Carrying a table forward with the same files changes no number and adds no row.
9. Naming a table twice gives the same result as naming it once.

## Other rules
- A comment's wording is its characters, spaces and line breaks, and which of them are superscript,
  subscript or struck through. Other formatting is dropped, as are a script's exact height and the
  kind of line.
- Wherever the table quotes the chapter, headings included, it keeps superscripts and subscripts, and
  no other formatting.
- Two comments are the same if they have the same author, date and wording, and are about the same
  passage. That means the same words of the current draft or, if they aren't placed, the same
  quotation and surroundings. A comment whose date has a time of day is also recognized where its
  passage was reworded, unless one file has it twice or any two files place it on separate passages.
  Two comments in one file are only the same if they cover exactly the same characters. When in doubt,
  it's listed twice rather than lost.
- Any other numbered comment that no copy puts in the same place is still recognized in three cases:
  if it has the same three words on each side as its original, if it's on the only location that an
  editor would be shown for that, or if it's beside the text that was proposed and has been adopted.
  In the last case it moves to that text.
- The first two don't hold if the original is placed elsewhere with either side as it was, or if its copy
  has a like passage too. They're then one comment only if the numbered one stands where the original's
  passage stood. If the files don't show that, it's listed twice.
- A comment that's in several files is placed if any of them places it, or else goes to the editor if
  any sends it there.
- Its row quotes a file where it has no number, if there is one, preferring one that placed it. Each
  other wording from such files follows once, as "In FILE: …". Spacing and Unicode form make no other
  wording.
- The current draft's own comments are in the table too. They stay in the draft as they are, with no
  number in the margin.
- Words are compared without regard to case, punctuation or Unicode form.
- A reworded passage needs more than half of its words left, or half with the rest replaced. A single
  word that was replaced is "not found", unless its reviewer proposed the new one.
- A passage of over 100 words goes to the editor if most of its words are left but half of its pieces
  aren't recognized, or if it's there twice and not every piece is clearly better in one place.
- A passage of up to twelve words that's only part of a sentence is never placed on its own words
  alone. It needs some of the rest of its sentence close by, or most of the sentence before or after
  that. Stock words, such as "in", "the" and "high confidence", aren't enough. Otherwise an editor is
  shown the location. In a long sentence that's all new, it needs both of those neighbors.
- A passage of under six words that isn't a whole sentence is "not found" if nothing that was around
  it still is.
- A whole heading that would be "not found" goes to the editor if the draft has headings of just the
  same words, and so does a footnote if it has such footnotes. One that the reviewer's copy had
  elsewhere doesn't count. A footnote is told from its like by the text that it hangs from.
- A placed row shows the new wording if anything that the reviewer marked has changed, other than its
  spacing or Unicode form. Superscripts and subscripts count. So does the rest of a word or number at
  either end, with its sign, as in "−0.5", "< 5" or "5 %". Punctuation beside the passage doesn't.
- A passage of whole sentences that are all still there, in order and in one paragraph, is found
  however much was added between them, and is covered from its first word to its last. In choosing
  between locations, the additions count as one edit. If its first or last sentence is repeated on
  the spot, the shortest stretch is taken.
- A near tie is a tie. The less of a passage and its surroundings is left, the further ahead the best
  location has to be. An editor is shown up to five.
- A location that the reviewer's copy already had, such as a finding's repetition in the summary,
  doesn't compete. If it's unclear which of two repetitions survived, an editor is asked.
- A sentence has only moved if the draft has it, word for word, as often as the copy did, or less often
  if it has six words or more. A comment from another sentence never begins or ends in it.
- If one of two like sentences is unchanged and the other lightly reworded, their words decide which is
  which, wherever they stand. A sentence that two unchanged paragraphs or sections share goes with its own.
  One that's still under each of two headings stays under its own, unless its whole paragraph moved.
- In the chapter's tables, a row is known by its first cell and a column by its top cell. A merged cell
  labels all that it spans. If the table has a comment's row and column once each, in the copy and the
  draft, and their cell has the passage, the comment is there. If the cell has it less often than it did,
  and a search can't say which is left, an editor is asked.
- A comment never goes to another row or column that its copy had, nor leaves one that's still there,
  except with a sentence of six words or more that the copy and the draft each have just once.
- Tables that share labels are told apart by their values, and by the sentences before and after them.
  If those don't settle it, an editor is shown the cell in each.
- In a copy whose text is exactly the current draft's, every comment keeps its place.
- In the draft, a comment covers whole words, and whole fields such as citations.
- A numbered comment that covers nothing now, or only spaces and the punctuation of another word, has
  lost its passage in that file.
- Any other comment on a point or a space goes with the word beside it.
- Comments are placed in the body, tables, footnotes and text boxes. One in a page header, a drawn
  shape, a chart or a line that has no words goes to the editor as "Not in the running text", with no
  location. Those come last in their section, in the order of their quotations.
- Text that a reviewer struck out as a tracked change still counts as part of their copy, and what
  they typed in its place doesn't. A comment on the new words is on the old ones. Other tracked changes
  count as accepted.
- If the draft has all the words that a comment's own reviewer typed over its passage, in that spot and
  in place of the old ones, the comment is on them. Its row still quotes the old words.
- A comment that's only on text which its reviewer added is on the point where that would go, so its
  row quotes the word beside that. An added footnote goes where it would hang. If the draft has the text
  at that point, even reworded, the comment is on it. So it is if the text is found and the point isn't.
- A comment on words that were there, among which its own reviewer added some, is on the ones that were
  there. If the draft has half or more of an addition in that spot, it covers that too. Its row quotes all
  that was marked, so until that's adopted, "Now reads" gives the draft's words without the addition.
- A row has a "Proposed: " line for each different text that its own reviewer added within the comment's
  passage, or typed over any of its words. The line has all of an addition, even if they marked just a part.
- A reviewer is anybody who has a comment in the copy. For a comment that's dated after all of somebody
  else's changes, those count as accepted too. But a comment that begins or ends in struck text, or is on
  nothing else, is read with that text, whoever struck it.
- Replies and resolved comments are listed like any others. A comment's link addresses are shown in
  the table only.
- Rows are in reading order, and those whose passage is gone are in the order of their quotations.
  A run without `--earlier` numbers them afresh.
- An annotated draft may be given as a draft or a copy. Its numbered comments are collated again.
- A file with a DOCTYPE, or with a run of over 65,535 spaces in one element, is refused.

### With an earlier table
- A comment's number is out of date if the comment has another row's quotation and surroundings and
  not its own row's, unless its own row's Location or "Place:" line decides for that, or the other
  row's number is on that passage too. It's also out of date if it doesn't fit its row, and the rows of
  its remark fit their comments one for one without it. Such a number is set aside, and the draft isn't
  refused.
- Rows that are alike in remark, quotation, surroundings and Location are paired with their comments in
  order, if there are just as many of those.
- If one file has a number on two comments, the Location decides which has the row.
- A numbered comment's originals are those that have its row's quotation and surroundings, or whose
  file and quoted words the row gives, or that are the same comment without the table.
- A numbered comment and its original that are placed apart go where the numbered one is. But the row has
  to show that they're one. Either it has a quotation and surroundings that the original's copy has just
  once, or it names that copy, and a "Place:" line or a rewriting explains why they're apart.
- A row with no numbered comment isn't given one on a passage that its copy repeats, if it has another
  Location and doesn't name that copy. A time of day that nothing else shares still matches them.
- Where rows are alike, those that were matched last time come first. One that the Location doesn't
  settle is unmatched, even if just one comment is left over.
- Where the Location must choose among like rows under one heading, it decides none of them if it would
  leave one of them over, and also a like comment, wherever that is. A row that an editor moved isn't
  left over if it gets the remaining comment, so long as one file's like rows keep their order.
- The fourth section is left out if it has no rows. A response of only spaces isn't counted.
- A response's links stay on their words.
- "Place:" may be in any case. Of several such lines, all stay and the last counts. Its words may run
  over paragraphs, with or without the table's "¶". On one of the draft's own comments, standard error
  says that it has no effect.
- Every table in the file needs the six columns' header, and no merged cells. An empty row has no number,
  so it's refused, and so is a number too large to count on from, of about 19 digits.
- A margin comment, picture or footnote is refused outside the rows too, but not in a page's header or
  footer. Any frame or shape counts as a picture.

### With several tables
- Rows with one number are one row, which is counted and listed once. New comments are numbered on from
  the highest number in any table. Of several tables that would be refused alone, the first is named.
- A row's different responses are all kept, each whole, in the order that their tables are named.
  Standard error names the row and those tables.
- A response is left out if another has all its paragraphs, together and in order. Blank paragraphs and
  spacing make no other response, but superscripts, subscripts, strike-through and links do.
- A later table adds the "Place:" lines that no table before it gave the row, even one that it repeats
  itself. Lines are compared by their characters, without regard to spacing or formatting. A line came
  from the first table that has it, and is added without its links or its paragraph's style.
- One comment that the tables have under two numbers is two rows, as in one table. Both are unmatched
  unless the Location or an annotated draft decides.
- The rest of a row is from the first table that has it. But it's matched by another table's Location if
  only that fits a comment, and it wasn't "matched last time" if any table has it in the fourth section.
- The run is refused, naming the number and two tables, if their rows under that number differ in:
  - reviewer, date or wording;
  - quotation or surroundings, unless one comment has both in its files, or the date has a time of day
    and no other row or comment has that remark;
  - Location, if the files have that remark and passage at both, or if one row is just like a row that
    only the other table has there under another number. A Location that a row's "Place:" line gives
    doesn't count.
