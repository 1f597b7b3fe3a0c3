# Notes

## Open questions
None.

## Rules that must always hold
1. Every distinct comment appears exactly once in the response table, also when an annotated draft is
   collated again.
2. A comment's wording is never changed, in the table or in the margin.
3. Adding comments never alters the chapter's text or how it looks, whatever names the files' styles
   have. A proposal appears only in the table.
4. A passage with two equally good new locations is left for an editor.
5. Unless an editor says so, a comment isn't put on another sentence or cell that its reviewer's copy
   already had, and one on a passage that's gone isn't attached to another. Its row keeps the words that
   its reviewer saw.
6. A run never overwrites anybody's work, and never leaves half a result.
7. No response is lost, reworded or put beside another comment, and no row's number passes to another
   comment.
8. Carrying a table forward with the same files changes no number and adds no row.
9. Naming a table twice gives the same result as naming it once.

## Other rules
A comment's *remark* is its author, date and wording. A *numbered* comment is one that an earlier run put
in an annotated draft, and its *original* is the same comment in a reviewer's copy.

### Reading the files
- An annotated draft may be given as a draft or as a copy. Its numbered comments are collated again.
- Replies, resolved comments and the current draft's own comments all get rows. The draft's own stay in
  it as they are, with no number in the margin.
- A comment's wording is its characters, spaces and line breaks, and which of them are superscript,
  subscript or struck through. Other formatting is dropped, as are a script's exact height and the kind
  of line. Its link addresses are shown in the table only.
- Comments are placed in the body, tables, footnotes and text boxes. One in a page header, a drawn shape,
  a chart or a line that has no words goes to the editor as "Not in the running text", with no location.
- A comment on a point or a space goes with the word beside it. But a numbered one that covers nothing,
  or only spaces and the punctuation of another word, has lost its passage in that file.
- A file with a DOCTYPE, or with a run of over 65,535 spaces in one element, is refused.

### Finding a passage
- In a copy whose text is exactly the current draft's, every comment keeps its place. Otherwise words are
  compared without regard to case, punctuation or Unicode form.
- In the draft, a comment covers whole words, and whole fields such as citations.
- A reworded passage needs more than half of its words left, or half with the rest replaced. So a single
  word that was replaced is "not found", unless its reviewer proposed the new one.
- A near tie is a tie. The less of a passage and its surroundings is left, the further ahead the best
  location has to be. An editor is shown up to five.
- A passage of up to twelve words that's only part of a sentence needs some of the rest of its sentence
  close by, or most of the sentence before or after that. In a long sentence that's all new, it needs both
  of those neighbors. Stock words, such as "in", "the" and "high confidence", aren't enough. Otherwise an
  editor is shown the location, or it's "not found" if it has under six words and nothing around it is left.
- A passage of whole sentences that are all still there, in order and in one paragraph, is found however
  much was added between them, and is covered from its first word to its last. In choosing between
  locations, the additions count as one edit. If its first or last sentence is repeated on the spot, the
  shortest stretch is taken.
- A passage of over 100 words is looked for in pieces. It goes to the editor if most of its words are left
  but half of its pieces aren't recognized, or if it's there twice and not every piece is clearly better
  in one place.
- A whole heading that would be "not found" goes to the editor if the draft has headings of just the same
  words, and so does a footnote if it has such footnotes.

### Repeated passages and like sentences
- A location that the reviewer's copy already had elsewhere doesn't compete, whether it's a finding's
  repetition in the summary, a heading or a footnote. A footnote is told from its like by the text that it
  hangs from. If it's unclear which of two repetitions survived, an editor is asked.
- A comment never begins or ends in another sentence that has only moved. A sentence has only moved if the
  draft has it, word for word, as often as the copy did, or less often if it has six words or more.
- If one of two like sentences is unchanged and the other lightly reworded, their words decide which is
  which, wherever they stand. A sentence that two unchanged paragraphs or sections share goes with its own.
  One that's still under each of two headings stays under its own, unless its whole paragraph moved.

### The chapter's tables
- A row is known by its first cell and a column by its top cell, and a merged cell labels all that it
  spans. Tables that share labels are told apart by their values, and by the sentences before and after
  them. If those don't settle it, an editor is shown the cell in each.
- If a table has a comment's row and column once each, in the copy and the draft, and their cell has the
  passage, the comment is there. If the cell has it less often than it did, and a search can't say which
  is left, an editor is asked.
- A comment never goes to another row or column that its copy had, nor leaves one that's still there,
  except with a sentence of six words or more that the copy and the draft each have just once.

### Tracked changes
- A reviewer is anybody who has a comment in the copy. Text that a reviewer struck out still counts as part
  of the copy, and what they typed in its place doesn't. Other tracked changes count as accepted, and so do
  another reviewer's if the comment is dated after all of them. But a comment that begins or ends in struck
  text, or is on nothing else, is read with that text, whoever struck it.
- A comment on words that were typed over, or on what replaced them, quotes the old words and is on them.
  It's on the new ones if its own reviewer typed them, and the draft has them all in place of the old.
- A comment on text that its own reviewer added is placed as if that weren't there, until the draft adopts
  it in that spot:
  - One that's only on added text is on the point where that would go, or where an added footnote would
    hang, so its row quotes the word beside that. It's on the text if the draft has that there, even
    reworded, or if the text is found and the point isn't.
  - One that's on other words too is on those, and covers an addition too if the draft has half or more of
    it. Its row quotes all that was marked, so until then "Now reads" gives the words without the addition.
- A row has a "Proposed: " line for each different text that its own reviewer added within the comment's
  passage, or typed over any of its words.

### When two comments are one
- Two comments are one if they have the same remark and passage. That means the same words of the current
  draft or, if they aren't placed, the same quotation and surroundings. Two in one file are only one if
  they cover exactly the same characters. When in doubt, a comment is listed twice rather than lost.
- A remark whose date has a time of day is one comment even where its passage was reworded, unless one
  file has it twice or any two files place it on separate passages.
- Failing those, a numbered comment is one with its original if it's beside the text that was proposed and
  has been adopted, and then it moves to that text. It's also one with it if they have the same three words
  on each side, or if it's on the only location that an editor would be shown for the original. But where
  the original is placed elsewhere with either side as it was, or its copy has a like passage too, such a
  likeness counts only if the files show that the numbered one stands where the original's passage stood.
- A comment that's in several files is placed if any of them places it, or else goes to the editor if any
  sends it there.

### What's written
- Rows are in reading order, and a run without `--earlier` numbers them so. Those that aren't in the
  running text come last in their section. They, and those whose passage is gone, are in the order of their
  quotations. The section for unmatched rows is left out if it has none.
- A row quotes a file where its comment has no number, if there is one, preferring one that placed it. Each
  other wording from such files follows once, as "In FILE: …". Spacing and Unicode form make no other wording.
- A placed row shows the new wording if anything that the reviewer marked has changed, other than its
  spacing or Unicode form. Superscripts and subscripts count. So does the rest of a word or number at either
  end, with its sign, as in "−0.5", "< 5" or "5 %". Punctuation beside the passage doesn't.
- Wherever the table quotes the chapter, headings included, it keeps superscripts and subscripts, and no
  other formatting.
- The draft gets a few automatic styles for the comments' formatting, under names that it never mentions.

### Reading an earlier table
- The file has to be a response table. Every table in it needs the six columns' header, and no merged cells
  or nested tables. Each row needs a positive whole number of its own. So an empty row is refused, and so is
  a number too large to count on from, of about 19 digits. Of several refused files, the first is named.
- Pending tracked changes are refused. So is a margin comment, picture or footnote, also outside the rows,
  but not in a page's header or footer. Any frame or shape counts as a picture.
- A response, and all of an unmatched row, keeps its text, superscripts, subscripts and strike-through, and
  its links stay on their words. A response of only spaces isn't counted.
- "Place:" may be in any case. Of several such lines, all stay and the last counts. Its words may run over
  paragraphs, with or without the table's "¶". If they include the reviewer's passage once, the comment is
  on just that. On one of the draft's own comments, standard error says that the line has no effect.

### Matching a row to its comment
- A row needs its comment's remark. It also needs its number in an annotated draft, or its quotation and
  surroundings, or a time of day that no other row or comment shares.
- Where that leaves a choice, the Location decides, as it does if one file has a number on two comments.
  Rows that were matched last time choose first. Rows that are alike in Location too are paired with their
  comments in order, if there are just as many of those. A row that the Location doesn't settle is
  unmatched, even if just one comment is left over.
- The Location decides none of the like rows under one heading if it would leave one of them over, and also
  a like comment anywhere, as it does when paragraphs were added above them. A row that an editor moved
  isn't left over if it gets the remaining comment, so long as one file's like rows keep their order.
- A row with no numbered comment isn't given one on a passage that its copy repeats, if the row has another
  Location and doesn't name that copy. A time of day that nothing else shares still matches them.
- A comment's number is ignored as out of date if the comment has another row's quotation and surroundings
  and not its own row's, unless its own row's Location or "Place:" line decides for that, or the other row's
  number is on that passage too. It's also ignored if it doesn't fit its row, and the rows of its remark fit
  their comments one for one without it.
- A numbered comment's originals are those that have its row's quotation and surroundings, or whose file and
  quoted words the row gives, or that are the same comment without the table. One that's placed apart from
  it goes where the numbered one is, but only if the row shows that they're one. Either it has a quotation
  and surroundings that the original's copy has just once, or it names that copy, and a "Place:" line or a
  rewriting explains why they're apart.

### Pooling several tables
- New comments are numbered on from the highest number in any of the tables.
- A row's different responses are each kept whole, in the order that their tables are named, and standard
  error names the row and those tables. A response is left out if another has all its paragraphs, together
  and in order. Blank paragraphs and spacing make no other response, but superscripts, subscripts,
  strike-through and links do.
- A later table adds the "Place:" lines that no table before it gave the row, even one that it repeats
  itself. Lines are compared by their characters, without regard to spacing or formatting, and are added
  without their links or their paragraphs' styles. A warning about a line names the first table that has it.
- The rest of a row is from the first table that has it. But it's matched by another table's Location if
  only that fits a comment, and it wasn't "matched last time" if any table has it as unmatched.
- One comment that the tables have under two numbers keeps both rows. Both are unmatched unless the Location
  or an annotated draft decides.
- The run is refused, naming the number and two tables, if their rows under that number differ in:
  - remark;
  - quotation or surroundings, unless one comment has both in its files, or the date has a time of day and
    no other row or comment has that remark;
  - Location, if the files have that remark and passage at both, or if one row is just like a row that only
    the other table has there under another number. A Location that a row's "Place:" line gives doesn't count.
