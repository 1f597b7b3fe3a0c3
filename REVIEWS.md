# Reviews

## 2027-01-07, of bb731b2
All of this was seen in the built program. Nothing panicked, and no bug here loses a comment or response.

**Tried**
- Hand-made cases of tables, footnotes, text boxes, a table of contents, repeated sentences, tracked
  changes, odd names, "Place:" lines and pooling. Also files that were cut short, empty, linked or named
  twice, and each output given as an input.
- Some hundreds of random documents with overlapping comments and tracked changes, each taken through
  seven runs, with its table shared out and pooled. Each comment kept one row and its number.
- Real revisions of English text (five pairs of licenses), with 1,200 comments each.
- 2,000 like remarks, and 200 copies of an annotated draft, took seconds. test/full_review.py with 800
  copies and 6,500 sentences misplaced 6 of 18,727, all on one very common word.
- LibreOffice isn't here, so no file that it really saved was tried.

### Bugs, worst first
«…» marks what a comment covers, {+…+} its own reviewer's tracked insertion, and ¶ a new paragraph.

1. **A late comment is put on another paragraph, with no warning.**
   - Input: the draft is "Heat waves have become more frequent since 1950 (high confidence) in most land
     regions. ¶ Heavy rain has become more frequent since 1950 (high confidence) in most land regions."
     Copies a and b have just that text. Each has an undated "Why?" by "Author" on "high confidence", a
     in paragraph 1 and b in paragraph 2. Run `draft a --out o`, and then
     `o/annotated.fodt b --earlier o/responses.fodt --out p`.
   - Right: b's comment is on paragraph 2. NOTES.md: "In a copy whose text is exactly the current
     draft's, every comment keeps its place."
   - Got: row 2 quotes the rain, but its Location and its margin comment are in paragraph 1. It stays
     there when p is carried forward with both copies. README.md's limit on like remarks says that they
     get one row, which only happened without `--earlier`.
2. **A comment on untouched text is "not found" if its reviewer added words within it.**
   - Input: the draft has "The rate has increased since the 1960s (high confidence)." between two other
     sentences. The copy is that draft, with any one of these:
     - "The rate has «{+very probably +}increased» since…"
     - "The «rate{+s+}» has increased…"
     - "«The rate has increased since the 1960s (high confidence).{+ However, newer altimetry suggests
       that the acceleration began much earlier than that.+}»"
   - Right: it's placed on the draft's words. The authors changed nothing, and SPEC.md's last section is
     for deleted or unrecognizable passages. NOTES.md counts insertions as accepted, but a comment that's
     only on the insertion is placed, so marking the draft's words too shouldn't lose the place.
   - Got: "0 placed, 0 for an editor to place, 1 not found". The row quotes the added words as if the
     chapter had had them.
3. **A repeated finding is "not found" once it has new neighbors and one new word.**
   - Input: the copy has "Coastal flooding will become more frequent in most regions by the end of this
     century." twice, between different paragraphs, with a comment on all of the second. The draft has
     "many" for "most" in both, and the second has new paragraphs on each side. Or it has the reworded
     sentence just once, between new paragraphs.
   - Right: it's placed, or goes to the editor, since 14 of its 15 words are there. NOTES.md: "If it's
     unclear which of two repetitions survived, an editor is asked."
   - Got: "Not found" in both. Without the new word it goes to the editor, and without the repetition
     it's placed. A like sentence does it too, as when one for SSP1-2.6 has a twin for SSP5-8.5.
4. **An editor's "Place:" line is ignored and deleted, with no warning.**
   - Input: a row offers "One of these:". Between a location's label and its passage, add a paragraph in
     the passage's style (Detail), as Enter at its start would. It has "Place: " and then the passage,
     pasted with its highlight. Carry the table forward.
   - Right: the comment is placed there, and "The line stays for later rounds" (README.md).
   - Got: it's still for an editor, the line is gone from the new table, and standard error is empty.
5. **A hyphen or a citation's number makes a passage "not found".**
   - Input: "The risk from «sea level rise» is greatest in deltas." becomes "…sea-level rise…". Or
     "…greatest in «deltas».¹¹" becomes "…deltas.¹²", where the digits are plain ones in superscript.
     Nothing else changes.
   - Right: both are placed. NOTES.md compares words without regard to punctuation, and "deltas" itself
     hasn't changed.
   - Got: "Not found". The other way round, «sea-level rise» is placed on "level rise", and its row says
     "Now reads: level rise", though the draft reads "sea level rise".
6. **A reviewer whose name ends in a no-break space never has a row matched.**
   - Input: one dated comment by "Ann Lee" and U+00A0. Answer its row, and carry the table forward with
     the same files. A name of just U+3000 does the same.
   - Right: the row is matched. NOTES.md's rule 8 says that no number changes and no row is added.
   - Got: the comment has a new number and no response, and its row is unmatched. Each further round
     adds another row.
7. **A comment in an unchanged text box or footnote of two words is "not found".**
   - Input: a text box "«Key findings»", or a footnote "IPCC «(2021)»." The draft differs from the copy by
     one word, two paragraphs away.
   - Right: it's placed, or goes to the editor. README.md's limit on short phrases is for when nothing
     around them is left, and here all of it is.
   - Got: "Not found". In a footnote of four words it's placed.

### For the owner to decide
These follow the ticket, README.md or NOTES.md, but could hurt a user. None but the third gives a message.
1. README.md says to name the newest table first, but the last "Place:" line counts. So if an editor has
   corrected a line, and an older table is named after theirs, the comment goes back to the old place.
2. If an author's table isn't named, its highest numbers are given out again. A late comment became #2,
   though the annotated draft in the same run had #2 on another comment, which became #3.
3. If an author adds a line such as "DONE" to a Comment cell, their row is unmatched. Pooled with another
   copy of the same table, it stops the run, as a number "on two different comments".
4. Text that's typed in a matched row's Passage cell is dropped, so a response in the wrong column is
   lost. A response's list numbers go too, though its text may refer to them.
5. Two comments by one name can become one row: undated ones on one passage, as from two "Author1"s, and
   ones with the same time in two files, on unrelated passages of which one is gone. So can the two in
   bug 1, without `--earlier`.
6. A comment on "by the end of the century" in a deleted sentence on rice went to a new one on glaciers,
   on the same spot. A comment can also be placed in a hidden section.
7. `test/later_rounds.py 194 24 10` still fails. With the same files, a copy's name and link pass
   between two rows of one remark on the same words. No row was added, and neither had a response.

## 2027-01-07, of 552df15
A second review of the same code, which looks where the first didn't. Its bugs still stand, and aren't
repeated. All of this was seen in the built program. Nothing panicked, and no comment or response was lost.

**Tried**
- Text that changes its order: parallel findings, sections, clauses and tracked moves, also in a second round.
- 360 random data tables with a comment on every value, where a row or column was added, deleted or moved.
- 900 random documents with fields, ruby, footnotes, odd spaces, invisible characters and the table's own
  labels, each collated again in three ways. Every run succeeded, with the right number of rows.
- 300 MB of pictures took 8 s, and one comment on all of 100,000 words took 17 s. A copy shared by 100
  reviewers, one with 10,000 tracked replacements, and a table of 8,000 like cells each took under 3 s.
- LibreOffice still isn't here, so the tracked changes were written by script.

### Bugs, worst first
«…» marks what a comment covers, and ¶ a new paragraph. In a table, | parts the cells and ; the rows.
Unless it's said otherwise, each input stands between two unrelated paragraphs that don't change.

1. **When two parallel findings change places, a comment goes to the wrong one, with no warning.**
   - Input: the copy has "Under SSP1-2.6, sea level is «likely» to rise by 0.44 m by the end of the
     century. ¶ Under SSP5-8.5, sea level is likely to rise by 0.77 m by the end of the century." The
     draft has the same two paragraphs, in the other order.
   - Right: it's on the SSP1-2.6 sentence, which is in the draft once, word for word. At worst it goes to
     the editor. NOTES.md: a location "that the reviewer's copy already had… doesn't compete".
   - Got: "1 placed", on the SSP5-8.5 sentence, with no "Now reads". A comment on «0.44 m» goes there too,
     and its row says "Now reads: 0.77 m", as if the authors had changed the number. So does one on the
     whole sentence, even if the two are several paragraphs apart. When sections headed "Africa" and
     "Asia", with one such sentence each, were swapped, Africa's comment was put in "Asia, paragraph 1".
2. **A comment on a table's cell goes to another row or column, with no warning.**
   - Input: "Region | Risk; Asia | «High»; Africa | High; Europe | Low", and the draft sorts Africa first.
     Or "Region | Heat | Drought; Africa | «High» | High; Asia | Low | Low", and the draft swaps the last
     two columns. Or the draft deletes Africa's row from this, where X is "Increase (high confidence)",
     Y "Decrease (medium confidence)", Z "Increase (low confidence)" and W "Decrease (low confidence)":
     "Region | Heat | Drought | Flood; Africa | «X» | Y | Z; Asia | X | Y | Z; Europe | Z | Y | W".
   - Right: the first two stay with Asia and with Heat, or go to the editor. The third is "not found", by
     NOTES.md's rule 5: a comment on a passage that's gone isn't attached to another.
   - Got: all are placed, on Africa's cell, on Drought's and on Asia's. In random tables of such
     three-word values, shuffling the rows put 25 of 300 comments in another row.
3. **A response and its number pass to another comment when paragraphs are added above them.**
   - Input: paragraphs 2 and 4 of five both read "Shading shows the very likely range across all the
     «CMIP6 models» that were available at the time of the literature cutoff." Ann has "Why?" on each, in
     the same minute or undated. Collate, and answer rows 1 and 2. Add two paragraphs at the top of the
     plain draft, and collate it with the same copy and `--earlier`.
   - Right: each keeps its row, or both rows are unmatched, as they are if one paragraph is added.
     README.md lets the Location decide, but NOTES.md's rule 7 says that no response is put beside another
     comment, and no number passes to one.
   - Got: the first comment, now in paragraph 4, has number 2 and the second's response. The second is a
     new row 3, and row 1 is unmatched. Standard error is empty.
4. **A comment on an unchanged cell is "not found" when other rows or columns change.**
   - Input: "Region | Risk; Africa | «High»; Asia | High; Europe | Low", and the draft deletes Asia's row.
     Or "Region | Heat | Rain; Europe | «2.1» | 4.5; Asia | 1.7 | 6.2; Africa | 1.4 | 3.8", and the draft
     sorts the rows by name.
   - Right: it's placed, or goes to the editor. Its whole row is still there, so README.md's limit on a
     phrase with nothing left around it doesn't apply.
   - Got: "Not found", among the deleted passages. In random tables, so were 210 of 300 numbers after the
     rows were shuffled, and 50 of 300 one-word values after a column was added.
5. **If the authors adopt a reviewer's tracked move, the comments on the moved text are "not found".**
   - Input: the copy has five different sentences, A B C D E, as paragraphs or in one. Ann strikes out B,
     and inserts it after D. Her comment is on the struck B, or on two of its words. The draft is
     A C D B E.
   - Right: it's on B, which the draft has once, unchanged, just where she asked for it.
   - Got: "Not found". Without her insertion it's placed. Another reviewer's earlier comment on B in that
     copy is "not found" too.
6. **A pending tracked move in the draft doubles a comment, and parts it from its response.**
   - Input: collate one dated comment, and answer row 1. In the annotated draft, an author moves its
     paragraph with tracked changes, so that "[#1] Ann" is in both the deletion and the insertion. Collate
     that with the copy and `--earlier`. This assumes that a word processor copies a comment with its
     text, as the program does elsewhere.
   - Right: one row, number 1, with its response (rule 1), as it is once the move is accepted. The
     draft's text has the comment just once.
   - Got: three rows. Row 2 is placed with no response, row 3 is "not found", and row 1 is unmatched. They
     stay so in the next round. Without `--earlier` it has two rows, as does one of the draft's own comments.
7. **A sentence that has all its words is "not found" after citations are added or its clauses swapped.**
   - Input: "«Most glaciers are retreating and will soon vanish.»" gains "(Smith et al., 2019; Jones et
     al., 2020; Li and Wu, 2021; Okafor et al., 2022; Berg et al., 2023)" after "retreating". Or "«Under
     high emissions by the end of the century, most glaciers will have melted away.»" becomes "Most
     glaciers will have melted away by the end of the century under high emissions."
   - Right: it's placed, or goes to the editor. NOTES.md asks for more than half of its words, and all
     are there, between the same neighbors.
   - Got: "Not found". With three citations it's placed. Three sentences in reverse order are "not found"
     too. Where such a passage is placed, "Now reads" may give just a scrap: "«Glaciers are retreating
     worldwide.»" with four citations before its last word "Now reads: Glaciers are retreating (Smith".

### For the owner to decide
None of these gives a message.
1. A comment's numbered list loses its numbers, in the table and the margin, though its text may say
   "see 1". NOTES.md drops "other formatting", but README.md only warns of this for responses.
2. One of the draft's own comments, if undated, gets a second row once the authors add a word to its
   passage and an older copy still has it. The margin then has it twice, on overlapping words.
3. Dates are compared as text. One comment in two copies, dated "…09:30:12.123" and "…09:30:12.123000000",
   gets two rows. Whether word processors respell dates like this wasn't tried.
4. A Location names only the nearest heading, so "Observed, paragraph 1" may be under Africa or under Asia.
   Each cell of a table counts as a paragraph, and no row or column is named.
