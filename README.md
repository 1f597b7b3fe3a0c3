# collate

Gathers the margin comments from many reviewers' copies of a chapter, some of them outdated, and
attaches them to the right passages in the current draft. All the files are flat OpenDocument text
(.fodt), which LibreOffice can save. They're parsed by Python's `xml.etree.ElementTree`, in a sandbox.

Build it with `stet build`, which needs Python 3.11 or later and a C compiler. Then name the current
draft, the copies and a new folder:

    $ tmp/main example/draft.fodt example/amara.fodt example/jonas.fodt --out tmp/collated
    4 comments: 2 placed, 1 for an editor to place, 1 not found

The folder gets two files:
- **annotated.fodt** is the current draft with the placed comments in its margin. Each has its row's
  number before its author, as in `[#2] Jonas Lindqvist`.
- **responses.fodt** is the numbered response table, with an empty column for the responses. It has
  three sections: placed comments, comments for an editor to place, with the possible locations, and
  comments on deleted or unrecognizable passages. Every row quotes the passage as its reviewer saw it,
  and a placed row adds the present wording if that has changed.

In both, a comment keeps its superscripts, subscripts and strike-through. The draft gets a few
automatic styles for them, under names that it has no other use for.

If a file can't be read, or the folder already exists, it says so, writes nothing and exits with 1.
A wrong command line exits with 2. NOTES.md has the finer rules. 800 copies of a chapter of 150,000
words, with 20,000 comments, took about 40 seconds and 300 MB.

## How sure it is
**Proved**
- Every comment that was read from a file has an entry with the same wording, and no two entries have
  the same author, date, wording and passage. Reading the comments and their formatting, and deciding
  when two are worded alike or are about the same passage, are only tested.
- Of the locations that compete for a passage, one is chosen only if it scores higher than all the
  others, and those that tie for best all go to the editor. Finding and scoring them is only tested,
  as are putting together a passage of over 100 words from its pieces, and choosing between what a
  search by words and one by whole sentences found.
- Cutting the draft open to take the comments keeps all its text and markup, in order.
- The program writes only by making a new folder, and never asks to replace one.

**Checked on every run,** by parsing both files again before they're saved
- The chapter's text is the same, and each added comment has its wording and covers its words.
- The table has one row for each entry, numbered from 1, with that entry's wording.
- Both checks compare superscripts, subscripts and strike-through too, as the program reads them.

**Only tested**
- That a comment lands on the right passage, which is a judgment. In a simulated review of 5,000
  comments, none is misplaced, and under 1% of the intact passages go unplaced. In one of 20,000, a
  comment on a deleted sentence went to a word-for-word repetition of it.
- That styles are read rightly, that the chapter's other formatting isn't disturbed, and that the
  table's quotations keep their superscripts and subscripts.
- That a row shows the new wording just when its passage changed.
- That whole sentences are found whatever was added between them.
- That a comment still has one row when an annotated draft is collated again.
- That a kill, a power cut or a failing disk leaves both files or neither.

The tests' files were written by hand or by script. The results haven't been opened in LibreOffice.
