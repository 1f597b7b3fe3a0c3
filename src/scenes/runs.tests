// Runs the program in a scene, and reads what it wrote.
import server/scenarios { CommandResult, read_file, run_command, write_file }
import ../document
import ../flat_xml
import ../viewer { View }

// Collates the files that have these names, the first of which is the draft, with any tables named
// in `earlier`. The summary has to contain `counts`. Returns the annotated draft and the new table.
pub fn collated_by_name(
  files: Str,
  folder: Str = "out",
  counts: Str = "",
  earlier: Str = "",
  warnings: Str = "",
  are_poolable: Bool = true,
) -> (View, View) {
  result = run_with(files, earlier, folder)
  expect result.exit_code == 0 and result.stderr == warnings and result.stdout.contains(counts)

  // Nothing may change if the tables are named twice, or if the new one is named in their place.
  // Nor may it if that's named with them, unless the two rounds can't be told from separate runs.
  if not earlier.is_empty() {
    own = "{folder}/responses.fodt"
    var reruns: List<Text> = ["{earlier} {earlier}", own]
    if are_poolable { reruns.push("{earlier} {own}") }
    for at, tables in reruns {
      again = run_with(files, tables, "{folder}-{at}")
      expect if at == 0 { again == result } else { again.exit_code == 0 }
      for name in ["annotated.fodt", "responses.fodt"] {
        expect saved("{folder}-{at}/{name}") == saved("{folder}/{name}")
      }
    }
  }

  (viewer.view(saved("{folder}/annotated.fodt")), viewer.view(saved("{folder}/responses.fodt")))
}

// Writes these files and any earlier table, and then collates them. The files are named for the
// folder, as out0 and out1 are. Since a row names its files, a later round uses those names again.
pub fn collated(
  files: [Text],
  folder: Str = "out",
  counts: Str = "",
  earlier: Str? = none,
  warnings: Str = "",
  are_poolable: Bool = true,
) -> (View, View) {
  (stem, tables) = if earlier is none { (folder, "") } else { ("out", "table") }
  names = List.filled_by(files.size, at => "{stem}{at}")
  for at, file in files { write_file(names[at], file) }
  if earlier is some(filled) { write_file(tables, filled) }
  collated_by_name(names.join(" "), folder, counts, tables, warnings, are_poolable)
}

pub fn run_with(files: Str, tables: Str, folder: Str) -> CommandResult {
  run_command("{files} {tables.words().map(it => "--earlier {it}").join(" ")} -o {folder}")
}

pub fn saved(path: Str) -> Text { read_file(path) else panic("it was written") }

pub fn output(path: Str) -> document.Document { document.read(flat_xml.parse(saved(path))) }

pub fn margin(path: Str) -> List<Text> {
  found = output(path)
  found.comments.map(
    it => "{it.remark.author}: {it.remark.wording.plain} {found.stories[it.story].text.plain[it.start..it.end]}"
  )
}

// Returns what each row says that its passage now reads as.
pub fn new_wordings(responses: View) -> List<Text?> {
  responses.passages().map(cell => cell.cut_text("\nNow reads: ").1.map(now => copy now))
}

// Returns what each row has below its quotation.
pub fn below_quotations(responses: View) -> List<Text> {
  responses.passages().map(cell => copy (cell.cut('\n').1 else ""))
}

// Returns each row's number, comment and response.
pub fn exchanges(responses: View) -> List<Text> {
  responses.rows.map(it => "{it[0]} {it[4]} {it[5]}")
}
