# collate

When many reviewers comment on a report chapter, each in their own copy and some on outdated drafts,
collate gathers their margin comments and attaches them to the right passages in the current draft. It
also makes a numbered table for the authors' responses. All the files are flat OpenDocument text (.fodt),
which LibreOffice can save.

## Collating a review
Build the program with `stet build`, which needs Python 3.11 or later and a C compiler. Then name the
current draft, the reviewers' copies and a new folder:

    $ tmp/main example/draft.fodt example/amara.fodt example/jonas.fodt --out tmp/collated
    4 comments: 2 placed, 1 for an editor to place, 1 not found

The folder gets two files:
- **annotated.fodt** is the current draft with the placed comments in its margin. Each has its row's
  number before its author, as in `[#2] Jonas Lindqvist`.
- **responses.fodt** has a row for each comment, which quotes the passage as its reviewer saw it, with its
  present wording and anything that they proposed in tracked changes. The placed comments come first. Next
  are those for an editor to place, with their possible locations, and last those that were "not found".

If a file is unreadable or refused, or the folder exists, the program says why, writes nothing and exits
with 1. A wrong command line exits with 2. A review of 800 copies of 150,000 words takes about a minute and
300 MB. NOTES.md has the finer rules.

## A second round
Fill in the table, sort it if you like, and save it as .fodt. Make your revisions in the annotated draft
that came with it. Then name the table with `--earlier`, and the copies again, with any late ones:

    $ tmp/main tmp/collated/annotated.fodt example/amara.fodt example/jonas.fodt \
        --earlier tmp/collated/responses.fodt --out tmp/second
    4 comments: 2 placed, 1 for an editor to place, 1 not found
    Earlier rows: 4 matched, 0 unmatched, 0 with a response

Each comment keeps its number and response, and new ones are numbered on from the highest. A row that
matches no comment is kept in a fourth section, where a later run can match it.

To place a comment, an editor adds a line to its Location cell, with some words from the draft:

    Place: as they erode. Coastal flooding will become more frequent.

The next run puts the comment on those words. It offers the locations if the draft repeats them, and warns
if it lacks them. The line stays for later rounds.

Type only responses and "Place:" lines. Anything else in a matched row is dropped, even a response in the
wrong column. So are text outside the rows, the table's layout, and bold, colors and list numbers in a
response. A table with other columns, pending tracked changes, comments, pictures or footnotes is refused.

## Several authors' tables
Each author may fill in their own copy of the table, and delete the rows that aren't theirs. Name them all:

    $ cp tmp/collated/responses.fodt tmp/sea.fodt
    $ cp tmp/collated/responses.fodt tmp/land.fodt
    $ tmp/main tmp/collated/annotated.fodt example/amara.fodt example/jonas.fodt \
        --earlier tmp/sea.fodt --earlier tmp/land.fodt --out tmp/pooled
    4 comments: 2 placed, 1 for an editor to place, 1 not found
    Earlier rows: 4 matched, 0 unmatched, 0 with a response

Rows with the same number become one, which has all their responses, with a warning if those differ. Its
other cells come from the first table, so name the newest first. But the last "Place:" line counts, so that
order lets an older table's line win, if the newer one lacks it.

The run stops if two tables have one number on different comments. To go on, move that row's response to
its comment's row in the other table, and delete the row.

## Limits
The likeliest come first.

**A passage that's still there may be "not found"** when:
- It gains a hyphen, as in "sea-level rise", or a raised citation number on its one word changes.
- It gains several citations, or its clauses or sentences are reordered. If it's placed, it may be only in
  part. When two sentences swap places, their comment may cover just one.
- It's in a text box or footnote of two words, or it has under six words and nothing around it is left.
- The authors adopted a reviewer's tracked move of it.
- It's a repeated finding that has both a new word and new neighbors.
- An author changed it with tracked changes and left a comment, in a copy without dates.

**A comment may land on the wrong words.**
- A new sentence on the spot of a deleted one gets the comments on any phrase that they share.
- Two like sentences that change places may trade comments, if both are reworded or they differ only in
  signs or punctuation.
- A table's cell is known by its row's first cell and its column's top cell, even if those are only numbers.
  If they're reworded or repeated, a sort or a deletion may send its comment to a like cell, or to "not
  found". A new table with a deleted one's labels is taken for it.
- Hidden text counts as part of the draft.

**A row may say less than you expect.**
- A Location names only the nearest heading, and counts each cell of a table as a paragraph.
- A numbered list in a comment loses its numbers.
- A range that ends inside a footnote is quoted as its first word.
- A comment on part of a tracked addition proposes all of it.
- Collating an annotated draft again drops "resolved" marks and the threading of replies. Links, proposals,
  original quotations and unplaced comments are lost too, unless the copies or the table are named.

**One comment may get two rows, or two may share one.**
- A pending tracked move in the draft doubles the comments in it and parts them from their responses, so
  accept it first.
- A comment that has no time of day, or that its file repeats, is known only by its place. Without
  `--earlier`, rewriting its passage and the words beside it can double it. Adding a word to the passage can
  double one of the draft's own undated comments.
- Dates are compared as text, so a copy that spells one differently doubles its comment.
- The same remark under the same name, such as "Author1", in two files may be one row. That happens if it's
  on one passage, on like passages that are both gone, or has the same time and one passage is gone.

**A later round may miss a row, or take the wrong one.**
- If an author's table is left out, its numbers may be given to other comments.
- A note such as "DONE" in a Comment cell leaves its row unmatched, and stops pooling.
- A "Place:" line that's pasted, with its highlight, just under an offered location's label is silently deleted.
- A reviewer whose name ends in a no-break space gets new rows in every round.
- Numbers in an annotated draft from another run may go unnoticed where its passages were rewritten.
- Tables from separate runs may be pooled though one number is on like remarks on different passages, unless
  both copies are named. Both responses then stand beside one comment, with the warning that they differ.
- When a reviewer makes one remark on repeated passages:
  - New paragraphs in a plain draft can give one comment another's number and response. That also takes a
    late or missing copy, an unmatched row, an editor's line or headings that traded names.
  - Renaming the copy may list a comment twice, and tables from different rounds may be refused.
  - With an editor's lines among them, carrying a table forward with the same files can, rarely, add a row,
    or pass a copy's name and link to a like row. `test/later_rounds.py 194 24 10` shows the added row.

## How sure it is
**What's proved.** Each proof is about one step of a run, if that step finishes. Reading the files, and most
of the handing on between steps, are only tested. Nothing is proved about crashes.
- When comments are gathered into rows, each one that was read gets a row with its author, date and wording.
  Two in one file share a row only if they're exact duplicates. No two rows have the same remark and
  passage, unless one file has it twice there.
- A remark that was placed on two separate passages has a row on each. A row is given the quotations and
  proposals that were found in the reviewers' copies. Finding and writing those is only tested.
- Each row that was read from an earlier table is kept once, with its number and response, either beside one
  comment or as unmatched. No two comments share a number. That a row finds the right comment, and that no
  comments are joined or doubled then, is only tested.
- An editor's line never moves one of the draft's own comments, or changes a quotation from a copy.
- Pooling loses no row, and no paragraph of a response unless it's blank or another says the same. Telling
  which those are is only tested.
- A search for up to 100 words, or for whole sentences, chooses a location only if it scores higher than
  every separate one that was found and not ruled out. That location also has to fit the passage better than
  any such rival in the reviewer's copy. A tie goes to the editor, unless whole sentences settle one between
  words. The pieces of a longer passage place it only where more than half of them were found.
- A search never places a short phrase where nothing that was around it is left.
- The margin is given just the placed comments that the draft doesn't have, and making room for them keeps
  all the draft's text and markup.
- The program writes only by making a new folder, and only files that passed the checks below.

**What's checked on every run.** The program reads both files again before it saves them. Apart from the
added comments and their styles, the annotated draft has to be the draft, as far as an XML parser can tell.
Each added comment has to have its wording and cover its words. The table has to have one row for each
comment, with its number, quotation, reviewer, date, wording and earlier response. An earlier row has to have
its comment's author, date and wording.

**What's only tested.** Everything else is, including those checks, and above all that a comment lands on the
right passage. That takes in finding, scoring and ruling out locations, recognizing a phrase and its
surroundings, and placing a comment by a table's labels, tracked changes or an editor's line.
- In simulated reviews of 5,000 plain and 1,600 formatted comments, none is misplaced, and under 1% of the
  plain review's intact passages go unplaced. Larger or other reviews, run by hand, misplaced a few, such as
  6 in 18,727.
- Over five simulated rounds of 1,200 comments, every response stays with its number and comment.
- A simulated kill, power cut, failing disk or second run leaves both files or neither.

The tests' files were written by hand or by script, and nothing has been tried in LibreOffice. To run the
proofs and tests, use `stet prove` and `stet test --scripts`.
