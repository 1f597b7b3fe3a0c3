// These tests run the real main, with the real Python, on a simulated disk. They cover the command
// line and saving, and scenes/ has a file for each other subject.
import server/scenarios {
  CommandResult, check_all_or_nothing, check_concurrent, read_file, run_command, write_file,
}
import ./prose { fire, ice, rain, seas }
import ./scenes/drafts { with_review }
import ./scenes/runs { margin, output }

with scenarios

pub fn with_program(scene: fn()) { scenarios.run(main, autostart: false, scene) }

// The simulation runs this hundreds of times, so it leaves out the parsing, which writes nothing.
fn only_save() -> u8 {
  save("out", "the draft", "the table") catch _ { return 1 }
  0
}

fn save_arguments() -> u8 {
  name = Env.args().first() else panic("the test gives one")
  save("out", "{name}'s draft", "{name}'s table") catch e { return io.report(1, "{e}") }
  0
}

test "comments are placed, left for an editor or listed as not found" {
  with_review(() => {
    expect run_command("draft ann bo ann --out out")
      == CommandResult { stdout: "3 comments: 1 placed, 1 for an editor to place, 1 not found\n" }

    expect margin("out/annotated.fodt") == ["[#1] Ann: By how much? {rain}"]
    expect output("out/annotated.fodt").stories[1].text.plain == "{ice}\n{seas}\n{rain}\n{seas}\n"
    rows = read_file("out/responses.fodt") else ""
    expect rows.contains(">{fire}</text:span>")
    expect ["By how much?", "Which years?", "Source?"].all(wording => rows.count(wording) == 1)
  })
}

test "the draft's own comment is listed, and isn't added again" {
  with_review(() => {
    write_file("again", read_file("ann") else "")
    expect run_command("ann again -o out").stdout.starts_with("1 comment: 1 placed")
    expect margin("out/annotated.fodt") == ["Ann: By how much? {rain}"]
  })
}

test "every unreadable copy is named, and nothing is written" {
  with_review(() => {
    write_file("zipped", "PK\x03\x04")
    write_file("page", "<html/>")
    expect run_command("draft zipped ann page missing -o out") == CommandResult {
      exit_code: 1,
      stderr: """
        collate: zipped: not flat OpenDocument text (.fodt): not well-formed (invalid token): line 1, column 2
        collate: page: not flat OpenDocument text (.fodt)
        collate: missing: no such file or folder

        """,
    }

    expect read_file("out/responses.fodt") is none
  })
}

test "responses that have been filled in aren't overwritten" {
  with_review(() => {
    expect run_command("draft ann -o out").exit_code == 0
    write_file("out/responses.fodt", "Agreed.")
    expect run_command("draft ann bo -o out").stderr.contains("already exists")
    expect read_file("out/responses.fodt") == "Agreed."
  })
}

test "a copy and a folder have to be named" {
  with_review(() => {
    expect run_command(each("draft -o out", "draft ann")).exit_code == 2
  })
}

test "of two runs that save to one folder at once, one gets it whole and the other fails" {
  scenarios.run(save_arguments, autostart: false, () => check_concurrent("ann", "bo", busy: [
    "in progress",
  ]))
}

test "a folder that was made while the copies were being read is left alone" {
  scenarios.run(only_save, autostart: false, files: [("out/notes", "Agreed.".bytes)], () => {
    expect run_command("").exit_code == 1
    expect read_file("out/notes") == "Agreed." and read_file("out/responses.fodt") is none
  })
}

test "whatever fails, there are both files or neither" {
  scenarios.run(only_save, autostart: false, () => check_all_or_nothing(""))
}
