// These tests run the real main, with the real Python, on a simulated disk.
import server/scenarios { CommandResult, check_all_or_nothing, read_file, run_command, write_file }
import ./samples { comment, file_of, p }

const ice = "Arctic summer ice has thinned in every decade since 1979."
const rain = "Monsoon rainfall is projected to increase over South Asia."
const seas = "Global mean sea level rose faster after 1900 than before."
const fire = "Fire weather now starts earlier across southern Europe."

fn with_review(scene: fn()) {
  old_draft = p(comment("Bo", "Source?", fire)) + p(comment("Bo", "Which years?", seas))
  files: List<(Text, Text)> = [
    ("draft", file_of(p(ice) + p(seas) + p(rain) + p(seas))),
    ("ann", file_of(p(ice) + p(seas) + p(comment("Ann", "By how much?", rain)) + p(seas))),
    ("bo", file_of(old_draft)),
  ]

  scenarios.run(main, autostart: false, files: files.map(file => (file.0[..], file.1.bytes)), scene)
}

fn output(path: Str) -> document.Document {
  document.read(flat_xml.parse(read_file(path) else panic("it was written")))
}

fn margin(path: Str) -> List<Text> {
  found = output(path)
  found.comments.map(
    it => "{it.remark.author}: {it.remark.wording} {found.stories[it.story].text[it.start..it.end]}"
  )
}

test "comments are placed, left for an editor or listed as not found" with scenarios {
  with_review(() => {
    expect run_command("draft ann bo ann --out out")
      == CommandResult { stdout: "3 comments: 1 placed, 1 for an editor to place, 1 not found\n" }

    expect margin("out/annotated.fodt") == ["[#1] Ann: By how much? {rain}"]
    expect output("out/annotated.fodt").stories[1].text == "{ice}\n{seas}\n{rain}\n{seas}\n"
    rows = read_file("out/responses.fodt") else ""
    expect rows.contains(">{fire}</text:span>")
    expect ["By how much?", "Which years?", "Source?"].all(wording => rows.count(wording) == 1)
  })
}

test "the draft's own comment is listed, and isn't added again" with scenarios {
  with_review(() => {
    write_file("again", read_file("ann") else "")
    expect run_command("ann again -o out").stdout.starts_with("1 comment: 1 placed")
    expect margin("out/annotated.fodt") == ["Ann: By how much? {rain}"]
  })
}

test "an annotated draft can be collated again, and its comments get their new numbers"
    with scenarios {
  with_review(() => {
    write_file("cy", file_of(p(comment("Cy", "Since when?", ice))))
    expect run_command("draft ann -o first").exit_code == 0
    expect run_command(
      each(
        "first/annotated.fodt cy",
        "first/annotated.fodt cy ann",
        "draft cy first/annotated.fodt",
      ) + " -o second"
    ).stdout.starts_with("2 comments: 2 placed")
    expect margin("second/annotated.fodt")
      == ["[#1] Cy: Since when? {ice}", "[#2] Ann: By how much? {rain}"]
  })
}

test "every unreadable copy is named, and nothing is written" with scenarios {
  with_review(() => {
    write_file("zipped", "PK\x03\x04")
    write_file("page", "<html/>")
    expect run_command("draft zipped ann page missing -o out") == CommandResult {
      exit_code: 1,
      stderr: """
        collate: zipped: not flat OpenDocument text (.fodt): not well-formed (invalid token): line 1, column 2
        collate: page: not flat OpenDocument text (.fodt)
        collate: missing: no such file or folder

        """,
    }

    expect read_file("out/responses.fodt") is none
  })
}

test "responses that have been filled in aren't overwritten" with scenarios {
  with_review(() => {
    expect run_command("draft ann -o out").exit_code == 0
    write_file("out/responses.fodt", "Agreed.")
    expect run_command("draft ann bo -o out").stderr.contains("already exists")
    expect read_file("out/responses.fodt") == "Agreed."
  })
}

test "a copy and a folder have to be named" with scenarios {
  with_review(() => {
    expect run_command(each("draft -o out", "draft ann")).exit_code == 2
  })
}

// The simulation runs this hundreds of times, so it leaves out the parsing, which writes nothing.
fn only_save() -> u8 {
  save("out", "the draft", "the table") catch _ { return 1 }
  0
}

test "whatever fails, there are both files or neither" with scenarios {
  scenarios.run(only_save, autostart: false, () => check_all_or_nothing(""))
}
