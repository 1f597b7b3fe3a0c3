# Reviews

## 2027-01-07, of bb731b2
All of this was seen in the built program. Nothing panicked, and no bug here loses a comment or response.

**Tried**
- Hand-made cases of tables, footnotes, text boxes, a table of contents, repeated sentences, tracked
  changes, odd names, "Place:" lines and pooling. Also files that were cut short, empty, linked or named
  twice, and each output given as an input.
- Some hundreds of random documents with overlapping comments and tracked changes, each taken through
  seven runs, with its table shared out and pooled. Each comment kept one row and its number.
- Real revisions of English text (five pairs of licenses), with 1,200 comments each.
- 2,000 like remarks, and 200 copies of an annotated draft, took seconds. test/full_review.py with 800
  copies and 6,500 sentences misplaced 6 of 18,727, all on one very common word.
- LibreOffice isn't here, so no file that it really saved was tried.

### Bugs, worst first
«…» marks what a comment covers, {+…+} its own reviewer's tracked insertion, and ¶ a new paragraph.

1. **A late comment is put on another paragraph, with no warning.**
   - Input: the draft is "Heat waves have become more frequent since 1950 (high confidence) in most land
     regions. ¶ Heavy rain has become more frequent since 1950 (high confidence) in most land regions."
     Copies a and b have just that text. Each has an undated "Why?" by "Author" on "high confidence", a
     in paragraph 1 and b in paragraph 2. Run `draft a --out o`, and then
     `o/annotated.fodt b --earlier o/responses.fodt --out p`.
   - Right: b's comment is on paragraph 2. NOTES.md: "In a copy whose text is exactly the current
     draft's, every comment keeps its place."
   - Got: row 2 quotes the rain, but its Location and its margin comment are in paragraph 1. It stays
     there when p is carried forward with both copies. README.md's limit on like remarks says that they
     get one row, which only happened without `--earlier`.
2. **A comment on untouched text is "not found" if its reviewer added words within it.**
   - Input: the draft has "The rate has increased since the 1960s (high confidence)." between two other
     sentences. The copy is that draft, with any one of these:
     - "The rate has «{+very probably +}increased» since…"
     - "The «rate{+s+}» has increased…"
     - "«The rate has increased since the 1960s (high confidence).{+ However, newer altimetry suggests
       that the acceleration began much earlier than that.+}»"
   - Right: it's placed on the draft's words. The authors changed nothing, and SPEC.md's last section is
     for deleted or unrecognizable passages. NOTES.md counts insertions as accepted, but a comment that's
     only on the insertion is placed, so marking the draft's words too shouldn't lose the place.
   - Got: "0 placed, 0 for an editor to place, 1 not found". The row quotes the added words as if the
     chapter had had them.
3. **A repeated finding is "not found" once it has new neighbors and one new word.**
   - Input: the copy has "Coastal flooding will become more frequent in most regions by the end of this
     century." twice, between different paragraphs, with a comment on all of the second. The draft has
     "many" for "most" in both, and the second has new paragraphs on each side. Or it has the reworded
     sentence just once, between new paragraphs.
   - Right: it's placed, or goes to the editor, since 14 of its 15 words are there. NOTES.md: "If it's
     unclear which of two repetitions survived, an editor is asked."
   - Got: "Not found" in both. Without the new word it goes to the editor, and without the repetition
     it's placed. A like sentence does it too, as when one for SSP1-2.6 has a twin for SSP5-8.5.
4. **An editor's "Place:" line is ignored and deleted, with no warning.**
   - Input: a row offers "One of these:". Between a location's label and its passage, add a paragraph in
     the passage's style (Detail), as Enter at its start would. It has "Place: " and then the passage,
     pasted with its highlight. Carry the table forward.
   - Right: the comment is placed there, and "The line stays for later rounds" (README.md).
   - Got: it's still for an editor, the line is gone from the new table, and standard error is empty.
5. **A hyphen or a citation's number makes a passage "not found".**
   - Input: "The risk from «sea level rise» is greatest in deltas." becomes "…sea-level rise…". Or
     "…greatest in «deltas».¹¹" becomes "…deltas.¹²", where the digits are plain ones in superscript.
     Nothing else changes.
   - Right: both are placed. NOTES.md compares words without regard to punctuation, and "deltas" itself
     hasn't changed.
   - Got: "Not found". The other way round, «sea-level rise» is placed on "level rise", and its row says
     "Now reads: level rise", though the draft reads "sea level rise".
6. **A reviewer whose name ends in a no-break space never has a row matched.**
   - Input: one dated comment by "Ann Lee" and U+00A0. Answer its row, and carry the table forward with
     the same files. A name of just U+3000 does the same.
   - Right: the row is matched. NOTES.md's rule 8 says that no number changes and no row is added.
   - Got: the comment has a new number and no response, and its row is unmatched. Each further round
     adds another row.
7. **A comment in an unchanged text box or footnote of two words is "not found".**
   - Input: a text box "«Key findings»", or a footnote "IPCC «(2021)»." The draft differs from the copy by
     one word, two paragraphs away.
   - Right: it's placed, or goes to the editor. README.md's limit on short phrases is for when nothing
     around them is left, and here all of it is.
   - Got: "Not found". In a footnote of four words it's placed.

### For the owner to decide
These follow the ticket, README.md or NOTES.md, but could hurt a user. None but the third gives a message.
1. README.md says to name the newest table first, but the last "Place:" line counts. So if an editor has
   corrected a line, and an older table is named after theirs, the comment goes back to the old place.
2. If an author's table isn't named, its highest numbers are given out again. A late comment became #2,
   though the annotated draft in the same run had #2 on another comment, which became #3.
3. If an author adds a line such as "DONE" to a Comment cell, their row is unmatched. Pooled with another
   copy of the same table, it stops the run, as a number "on two different comments".
4. Text that's typed in a matched row's Passage cell is dropped, so a response in the wrong column is
   lost. A response's list numbers go too, though its text may refer to them.
5. Two comments by one name can become one row: undated ones on one passage, as from two "Author1"s, and
   ones with the same time in two files, on unrelated passages of which one is gone. So can the two in
   bug 1, without `--earlier`.
6. A comment on "by the end of the century" in a deleted sentence on rice went to a new one on glaciers,
   on the same spot. A comment can also be placed in a hidden section.
7. `test/later_rounds.py 194 24 10` still fails. With the same files, a copy's name and link pass
   between two rows of one remark on the same words. No row was added, and neither had a response.
