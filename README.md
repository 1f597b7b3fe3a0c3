# collate

Gathers the margin comments from many reviewers' copies of a chapter, some of them outdated, and
attaches them to the right passages in the current draft. All the files are flat OpenDocument text
(.fodt), which LibreOffice can save. They're parsed by Python's `xml.etree.ElementTree`, in a sandbox.

Build it with `stet build`, which needs Python 3.11 or later and a C compiler. Then name the current
draft, the copies and a new folder:

    $ tmp/main example/draft.fodt example/amara.fodt example/jonas.fodt --out tmp/collated
    4 comments: 2 placed, 1 for an editor to place, 1 not found

The folder gets two files:
- **annotated.fodt** is the current draft with the placed comments in its margin. Each has its row's
  number before its author, as in `[#2] Jonas Lindqvist`.
- **responses.fodt** is the numbered response table, with an empty column for the responses. It has
  three sections: placed comments, comments for an editor to place, and comments on deleted or
  unrecognizable passages. The editor is shown the possible locations, unless the comment isn't in the
  running text, as one on a figure isn't. A row quotes the passage as its reviewer saw it, from their
  copy if that's named. Below that come the present wording if that's different, any other wording that
  the comment was on in another file, and what the reviewer proposed with tracked changes.

In both, a comment keeps its superscripts, subscripts and strike-through. The draft gets a few
automatic styles for them, under names that it has no other use for.

If a file can't be read, or the folder already exists, it says so, writes nothing and exits with 1.
A wrong command line exits with 2. NOTES.md has the finer rules. 800 copies of a chapter of 150,000
words, with 20,000 comments, took about a minute and 300 MB.

## A second round
Fill in the table, sort it if you like, and save it as .fodt. When there's a late copy or a new draft,
name the table with `--earlier`, and the copies again:

    $ tmp/main tmp/collated/annotated.fodt example/amara.fodt example/jonas.fodt \
        --earlier tmp/collated/responses.fodt --out tmp/second
    4 comments: 2 placed, 1 for an editor to place, 1 not found
    Earlier rows: 4 matched, 0 unmatched, 0 with a response

A comment keeps its row's number and response, and new ones are numbered on from the highest. A row
needs its comment's reviewer, date and wording. It also needs its number in an annotated draft, or its
quotation and surroundings, or a time of day that no other row or comment shares. If that leaves a
choice, the Location decides, unless it would leave over both a like row under that heading and a like
comment, as it does when paragraphs were added above them. A row that matches nothing is kept whole under
"Earlier comments that weren't matched", where a later run can match it.

To place a comment, an editor adds a line to its Location, with some words from the draft:

    Place: as they erode. Coastal flooding will become more frequent.

If the draft has them once, the comment goes on them, or on just the reviewer's passage if they include
that once. If it has them more often, the editor is shown up to five of the locations. If it lacks them,
standard error names the row. The line stays for later rounds. The draft's own comments never move.

**What's not carried**
- Text outside the rows, page headers and footers, and the table's layout.
- A response's formatting, such as bold, colors and a list's bullets or numbers. Its text, superscripts,
  subscripts, strike-through and links are kept. The same goes for all of an unmatched row.
- What was typed in a matched row's other cells, apart from "Place:" lines.

The run refuses a file that isn't a response table, and one that has other columns, merged cells, pending
tracked changes, a margin comment, a picture, a footnote or a nested table. Each row needs a positive
whole number of its own. A refusal names the table, says why, writes nothing and exits with 1.

## Several authors' tables
Each author may fill in their own copy of the table, and delete the rows that aren't theirs. Name each
with `--earlier`. Here sea.fodt and land.fodt are copies of tmp/collated/responses.fodt, with one
response each:

    $ tmp/main tmp/collated/annotated.fodt example/amara.fodt example/jonas.fodt \
        --earlier tmp/sea.fodt --earlier tmp/land.fodt --out tmp/pooled
    4 comments: 2 placed, 1 for an editor to place, 1 not found
    Earlier rows: 4 matched, 0 unmatched, 2 with a response

Rows with the same number are one row, which is then carried as above.
- It takes its response from whichever table has one, and a response that several have appears once.
  If they have different ones, it keeps them all, one below the other, and standard error says so.
- It gets the "Place:" lines in the order that the tables are named, leaving out those that it has from
  an earlier one. The last counts, and a warning about that names its table.
- Its other cells are from the first table that has it. So name the newest first, if the tables are
  from different rounds.

A table that would be refused alone stops the run. So do two that have one number on different comments,
as tables from separate runs may. To go on, move that row's response to its comment's row in the other
table, and delete the row. Ten tables of 20,000 rows took 30 s and 200 MB more than one did.

## Limits
- A phrase of under six words is "not found" if nothing that was around it is left, even if the draft
  has its words elsewhere.
- Without `--earlier`, a comment that has no time of day, or whose remark is twice in one file, is only
  known by its place and the words beside it. If the authors change both in the annotated draft and
  collate that with its copy, it gets a second row.
- The row of a comment on part of an addition proposes all of it, and until that's adopted doesn't say
  which words were marked.
- Give `--earlier` the annotated draft that was made with that table. Numbers from before a run that
  numbered the rows afresh are usually noticed, but not where their passage has been rewritten too.
- On a repeated passage, a row's file names help to tell its comment from a like one. If such a copy is
  renamed, and its comment was moved or shifted, that may be listed twice.
- A shift can still give a comment a like row's number and response, if it doesn't leave both a row and a
  comment over. That takes the same remark on a repeated passage, and something more: a copy that's late
  or missing, rows that were unmatched before, a "Place:" line on another copy's row, or headings that
  traded names. Numbers in an annotated draft don't shift, so revise that one.
- Name every author's table. A row that's in none of those named is unknown, so its comment counts as
  new, and its number may be given out again.
- Tables from different rounds are refused where they can't be told from tables that were numbered
  separately, as when a new draft moves a repeated passage to where its repetition was, and both have
  the same remark. One comment that two tables have under different numbers keeps both rows, usually as
  unmatched.
- A new sentence on the same spot can't be told from a rewriting. If it has a phrase of the old one, it
  gets the comments on that phrase.
- If two like sentences change places and both are reworded, their surroundings decide, so a comment may
  go to the other one. So it may if they're under one heading and differ only in signs or punctuation,
  unless they're in different paragraphs that are both unchanged.
- A table's row is known by its first cell, and a column by its top cell. If that label is reworded or
  repeated, only the words around a cell say which it is. After a sort or a deletion, its comment may then
  be "not found", or go to a like cell whose label is new or the same. Where the first column only numbers
  the rows, or the top row holds values, those still count as the labels. A new table that has a deleted
  one's labels is taken for it.
- In a copy without dates, an author who left a comment can't be told from a reviewer, so their tracked
  changes are undone. A comment on their new word then quotes the old one, and is "not found".
- Collating an annotated draft again writes its numbered comments afresh. They lose their "resolved"
  marks, and replies to them are no longer threaded. Their links, proposals and original quotations, and
  the unplaced comments, only come back if the copies are named again, or stay in the table with
  `--earlier`.
- Two reviewers with the same name, such as "Author1", who make the same undated remark on the same
  passage get one row, which names both files. So do those on two passages that are both gone, if the
  table would show them alike, with the same words around them.
- Hidden text counts as part of the draft, so a comment may be placed where it isn't shown.

## How sure it is
**Proved**

Each proof is about one step of a run, if that step finishes. Nothing is proved about panics. Reading
the files and tables, and most of the handing on from one step to the next, are only tested.

*Gathering the comments into rows,* before any earlier table is applied:
- *No comment is lost or doubled.* Every comment that was read has a row with its author, date and
  wording. Two comments in one file never share a row, unless they're exact duplicates. No two rows have
  the same author, date, wording and passage, unless one file has that remark twice there.
- *A comment keeps the place that was found for it,* so one remark on two separate passages has a row on
  each. The exception is a remark with a time of day, which no file has twice and no two place apart.
  That's taken for one comment, and gets one row, with a quotation and a place from its files. If any
  file placed it, it's on some of the same words. If any sent it to the editor, it isn't "not found".
  Recognizing a time of day is only tested.
- *What the reviewer saw is kept.* A row is given every proposal that was read with its comment, and the
  quotation from each file where the comment has no number. Its main quotation is from such a file if
  there is one, preferring one that placed it. Finding the quotations and proposals, and writing all but
  the main quotation, are only tested.

With an annotated draft, a step comes before these. It moves comments, so that a numbered one and its
original share a place. It's proved to lose none, to keep their wording, and never to join two of one
file. Which comments it moves, and where to, is only tested.

*Earlier tables:*
- *No earlier row is lost.* Each row that was read is kept just once, with its number and response,
  either beside one comment or as unmatched. Every comment is still listed with its author, date and
  wording. The matching is only tested: that a row finds its comment, which of several like remarks gets
  it, that no comments are joined or doubled, and that the same files change no number and add no row.
- *No two comments share a number,* and a new one's is above all those in the tables that were named.
- *An editor's line* never moves one of the draft's own comments, or changes a quotation from a
  reviewer's copy.
- *Pooling loses no row or response.* Each row of each table has a pooled row with its number, reviewer,
  date and wording. That has every paragraph of its response, or one that says the same, and none from
  under another number. Blank paragraphs may be left out. Telling which are blank or say the same is only
  tested. So are their order, that a response appears once, the "Place:" lines, refusing one number on
  like remarks, and that naming a table twice changes nothing.

*Searching for a passage.* These rules limit where a search may put a comment. It isn't proved that a
passage which is still there gets found, since finding, scoring and ruling out locations are only tested.
A comment may also be placed in other ways, which are only tested too: by a copy of the current draft, a
cell's labels, an adopted proposal or an editor's line. So is widening a place to whole fields.
- *Ties go to the editor.* For up to 100 words, or for whole sentences, a location is chosen only if it
  scores higher than every separate one that wasn't ruled out. If there are some and none is ahead, the
  editor is asked. A search by whole sentences may settle a tie between words, by scoring them again.
- *A phrase isn't placed on its own words alone.* A short part of a sentence is never placed where
  nothing that was around it is left. Telling what's such a phrase, and what's left, is only tested.
- *A repetition isn't taken for the passage.* A chosen location scores higher against the passage than
  against the best rival that was found in the reviewer's copy, and wasn't ruled out as a sentence or
  cell that's somewhere else now.
- *A passage of over 100 words* is looked for in pieces. They place it only where more than half of them
  were found, within one and a half times its length. Most of them must have no second location, or else
  all must have chosen this one, in order. They give up on it only if half or more are gone. That two
  equally good locations for the whole passage are a tie is only tested.

*Writing the results:*
- *The margin* is given just the placed comments that the draft doesn't have, each with its row's number,
  author, date, wording and place. Making room for them keeps all the draft's text and markup, in order.
- *Saving.* The program writes only by making a new folder, and never asks to replace one. Both files
  are made from the same rows, and are saved only after passing the checks below. That the checks refuse
  a wrong file, and accept a right one, is only tested.

**Checked on every run,** by parsing both files again before they're saved
- Without the added comments and styles, the annotated draft is the draft, with every element,
  attribute, style and character. An added style has a name that the draft never mentions. This is
  after an earlier run's comments are removed, and doesn't cover what the parser drops, such as an XML
  comment outside the root element.
- Each added comment has its wording and its labeled author, is in the right story (the body, or a
  certain footnote or text box), isn't inside a field, and covers its words and no others.
- The table has one row for each comment, with its number, in the right section. The row has that
  comment's quotation, reviewer, date and wording, the passages that an editor is offered, and its earlier
  response with its links, or else an empty one. Each unmatched row follows, with all its cells.
- Before that, a matched row is checked to have its comment's reviewer, date and wording.
- Wordings, quotations and what a comment covers are compared as the program's own reader sees them,
  with their superscripts, subscripts and strike-through.

**Only tested**
- That a comment lands on the right passage, which is a judgment. In a simulated review of 5,000
  comments, none is misplaced, and under 1% of the intact passages go unplaced. In one of 20,000, a
  comment on a deleted sentence went to a word-for-word repetition of it, and in another, two comments
  were misplaced.
- The same in a review of 1,600 formatted comments on a chapter with tables, footnotes and citations,
  where some passages are several reworded sentences or paragraphs. None is misplaced, and at least
  95% of each kind of intact or lightly reworded passage is placed. That leaves out footnotes that are
  repeated word for word, and headings that lost both their neighbors. In eleven more such reviews,
  run by hand, three comments went to new words that replaced theirs and happened to read the same,
  and four reviews fell short of 95% on reworded footnotes or on headings.
- That styles are read rightly, and that a comment keeps its words when somebody struck or typed over
  them with tracked changes.
- The rest of a row: its location's heading and paragraph, the words around its quotation, its files
  and links, and that it shows the new wording just when its passage changed.
- That a comment on added text goes to its point, or to that text if the draft has adopted it, and
  that one on typed-over words goes to the new ones if it has adopted those. Also that one on added and
  other words is on the others, and on the addition once that's adopted.
- Where an editor's line puts a comment, and that a row keeps its earlier quotations, proposals and links.
- Five rounds of a review of 1,200 comments, with repeated remarks and paragraphs, late and missing
  copies, sorted tables and a rewritten draft. Every response stays with its number and its comment.
  Sharing a table out among three authors gives the same result as the whole table.
- That like rows stay with their comments, or are unmatched, however their paragraphs are shifted.
- That a comment outside the running text, or on a heading or footnote that's still there, goes to the
  editor, and that a numbered comment with no words left is gone.
- That a comment stays on its own finding, or is "not found" with it, however like findings are
  reordered or deleted. The same for a cell, and a table's rows and columns.
- That whole sentences are found whatever was added between them.
- That a comment still has one row when an annotated draft is collated again, and that a late copy's
  like remark on a like passage gets its own row and place.
- That a kill, a power cut, a failing disk or a second run at once leaves both files or neither.

The tests' files were written by hand or by script. The results haven't been opened in LibreOffice, and
the tests' earlier tables only imitate how it saves one.
