// Pooling several authors' copies of a table.
import server/scenarios { CommandResult, read_file, write_file }
import ../prose { floods }
import ../viewer
import ./drafts { with_first_round }
import ./filled_tables { share, with_lines, without_rows }
import ./runs { collated_by_name, exchanges, margin, run_with, saved }

with scenarios

test "a row that's in several tables is one, with the response that any of them has" {
  with_first_round(() => {
    counts = "4 comments: 3 placed, 0 for an editor to place, 1 not found\nEarlier rows:"
    (_, first) = collated_by_name(
      "draft ann bo",
      "first",
      "{counts} 3 matched, 0 unmatched, 2 with a response\n",
      earlier: "sea land",
    )
    expect exchanges(first) == ["4 Range? ", "1 Source? Re 1", "2 How much? Re 2", "3 Too strong. "]

    (_, second) = collated_by_name(
      "draft ann bo",
      "second",
      "{counts} 4 matched, 0 unmatched, 2 with a response\n",
      earlier: "first/responses.fodt sea",
    )
    expect second == first
  })
}

test "an unmatched row that's in several tables is counted and listed once" {
  with_first_round(() => {
    counts = "1 comment: 1 placed, 0 for an editor to place, 0 not found\n"
      + "Earlier rows: 0 matched, 3 unmatched, 2 with a response\n"
    expect exchanges(collated_by_name("draft bo", "next", counts, earlier: "land sea").1)
      == ["4 Range? ", "1 Source? Re 1", "2 How much? Re 2", "3 Too strong. "]
  })
}

test "authors may delete each other's rows, and new ones are numbered on from any table's" {
  with_first_round(() => {
    write_file("sea", without_rows(saved("sea"), [2, 3]))
    write_file("land", without_rows(saved("land"), [1, 3]))
    write_file("cities", without_rows(saved("cities"), [1, 2]))
    expect viewer.view(saved("land")).comments() == ["How much?"]
    counts = "4 comments: 3 placed, 0 for an editor to place, 1 not found\n"
      + "Earlier rows: 3 matched, 0 unmatched, 3 with a response\n"
    expect exchanges(collated_by_name("draft ann bo", "next", counts, earlier: "cities sea land").1)
      == ["4 Range? ", "1 Source? Re 1", "2 How much? Re 2", "3 Too strong. Re 3"]
  })
}

test "different responses in one row are both kept, and reported" {
  files = each("draft ann bo", "draft bo")
  with_first_round(() => {
    write_file("other", saved("sea").replace("Re 1", "Rejected."))
    warning = "collate: sea, other: row 1: the responses differ, so each is kept\n"
    (_, responses) = collated_by_name(
      files,
      "next",
      "2 with a response",
      earlier: "land sea other",
      warnings: warning,
    )
    expect exchanges(responses)[1] == "1 Source? Re 1\nRejected."
  })
}

test "a row gets an editor's line from one table, and its response from another" {
  tables = each("editor cities", "cities editor")
  with_first_round(() => {
    write_file("editor", with_lines(share("out", []), [(3, "Place: {floods}")]))
    counts = "3 comments: 3 placed, 0 for an editor to place, 0 not found\n"
      + "Earlier rows: 3 matched, 0 unmatched, 1 with a response\n"
    (_, responses) = collated_by_name("draft ann", "next", counts, earlier: tables)
    expect exchanges(responses) == ["1 Source? ", "3 Too strong. Re 3", "2 How much? "]
    expect margin("next/annotated.fodt")[1] == "[#3] Ann: Too strong. {floods}"
  })
}

test "the last line that a table adds counts, also after a round as an unmatched row" {
  with_first_round(() => {
    for (name, words) in [("sea", "Drought"), ("land", "Soils"), ("cities", "Drought")] {
      write_file(name, with_lines(saved(name), [(3, "Place: {words}")]))
    }

    (_, matched) =
      collated_by_name("draft ann bo", "matched", "3 matched", earlier: "sea land cities")
    expect matched.locations()[3] == "Land, paragraph 2\nPlace: Drought\nPlace: Soils"
    expect margin("matched/annotated.fodt")[3] == "[#3] Ann: Too strong. Soils"

    (_, unmatched) =
      collated_by_name("draft bo", "unmatched", "3 unmatched", earlier: "sea land cities")
    expect unmatched.locations()[3] == "Not found\nPlace: Drought\nPlace: Soils"
    expect collated_by_name(
      "draft ann bo",
      "later",
      "4 matched",
      earlier: "unmatched/responses.fodt",
    ).1 == matched
  })
}

test "a warning about a line names the table that it came from" {
  with_first_round(() => {
    for name in ["editor", "same"] {
      write_file(name, with_lines(share("out", []), [(3, "Place: floods in Venice")]))
    }

    write_file("other", with_lines(share("out", []), [(3, "Place: Soils")]))
    for at, tables in ["editor sea", "sea editor", "other editor sea same other"] {
      expect run_with("draft ann", tables, "next{at}") == CommandResult {
        stdout: "3 comments: 2 placed, 0 for an editor to place, 1 not found\n"
          + "Earlier rows: 3 matched, 0 unmatched, 1 with a response\n",
        stderr: "collate: editor: row 3: the draft doesn't have the words to place it on\n",
      }
    }

    expect run_with("ann bo", "sea editor land", "own").stderr
      == "collate: editor: row 3: the draft's own comments never move\n"
  })
}

test "a table that's refused alone is refused wherever it's named" {
  with_first_round(() => {
    write_file("sea", saved("sea").replace(">1<", ">1a<"))
    for tables in ["sea", "sea land", "land sea", "land sea cities", "sea sea"] {
      expect run_with("draft ann", tables, "next") == CommandResult {
        exit_code: 1,
        stderr: "collate: sea: a row's number, '1a', isn't a positive whole number\n",
      }

      expect read_file("next/responses.fodt") is none
    }
  })
}
