// collate DRAFT COPY... [--earlier TABLE]... --out FOLDER
import cli
import error
import file_trees
import io
import printf
import system
import tasks
import ./annotate
import ./chapter { Chapter }
import ./collation
import ./document { Comment, Document }
import ./earlier { Rows }
import ./flat_xml { Node }
import ./labels
import ./matching
import ./pool { Table }
import ./responses { Section }
import ./rounds { Listing, Round }
import ./sightings { Sighting }
import ./strays
import ./struck

// Gathers the comments in reviewers' copies of a chapter, and attaches them to the current draft.
// All the files are flat OpenDocument text (.fodt).
data Options {
  draft: cli.File,          // the current draft
  copies: Copies,           // the reviewers' copies, of this draft or earlier ones
  earlier: List<cli.File>,  // an earlier response table, whose numbers and responses are kept
  out: cli.File,            // a new folder, for annotated.fodt and responses.fodt
}

type Copies = List<cli.File> where it.size > 0, "name at least one copy"

Options is cli.Cli {
  draft as "DRAFT", copies as "COPY", earlier as "--earlier TABLE", out as "-o --out FOLDER"
}

// The only way to write is the one that makes a whole new folder.
claim never uses files except [
  files.read,
  file_trees.save_tree_with,
  file_trees.TreeWriter.add_file,
]

claim never uses file_trees.save_tree_with except [save]
claim before file_trees.save_tree_with(_, options, _) { not options.replace_target }

// Only files that passed their checks are saved, and both are made from the same entries.
claim before save(_, annotated, response_table) {
  any round_of(_, _, _, _) returned round {
    (any annotate.annotate(_, _, in_margin) returned source {
      source == annotated and in_margin == round.listings
    })
      and any responses.responses(in_table, _, _) returned source {
        source == response_table and in_table == round
      }
  }
}

// Each file is parsed by a process of its own, so this many can be under way at once.
const files_at_once = 4

// Each message is a line for the user.
data Failure { messages: List<Text> }

fn failure(file: cli.File, reason: Str) -> Failure {
  Failure { messages: ["{file.text()}: {reason}"] }
}

fn load(
  file: cli.File,
  reader: fn([Node]) -> List<Document> fails document.NotTextDocument,
) -> (List<Node>, List<Document>) {
  {
    nodes = flat_xml.parse(io.read(file.path()))
    versions = reader(nodes)
    (nodes, versions)
  } catch e {
    fail match e {
      io.Error(problem) => Failure { messages: ["{problem.unquoted()}"] }
      flat_xml.Malformed(problem) =>
        failure(file, "not flat OpenDocument text (.fodt): {problem.reason}")
      document.NotTextDocument(_) => failure(file, "not flat OpenDocument text (.fodt)")
      NoAnswer(_) => failure(file, "the XML parser didn't answer")
    }
  }
}

type Reading = sighted(List<Sighting>) | unreadable(Failure)

// A table that left out one reviewer would look complete, so any unreadable copy stops the run.
fn read_copies(copies: [cli.File], draft: Chapter) -> List<Sighting> {
  readings = tasks.map(List.filled_by(copies.size, at => at), max_tasks: files_at_once, at => {
    (_, versions) = load(copies[at], struck.read_copy) catch e { return Reading.unreadable(e) }
    Reading.sighted(sightings.in_file(at + 1, versions, draft))
  })

  gathered(readings)
}

fn gathered(take readings: List<Reading>) -> List<Sighting> {
  // No copy's comments are left out.
  claim succeeds == every reading in old readings { reading is :sighted(_) }
  claim if succeeds {
    result == (old readings).flat_map(it => if it is :sighted(more) { more[..] } else { [] })
  }

  var all = List<Sighting>(), problems = List<Failure>()
  for reading in take readings {
    match take reading {
      :sighted(more) => all.append(more)
      :unreadable(problem) => problems.push(problem)
    }
  }

  if not problems.is_empty() {
    fail Failure { messages: problems.flat_map(it => it.messages) }
  }

  all
}

// A file's name may have characters that XML can't hold.
fn shown_name(file: cli.File) -> Text {
  printf.replace_control_chars(file.text())
    .replace("\u{fffe}", "\u{fffd}")
    .replace("\u{ffff}", "\u{fffd}")
}

fn save(folder: Path, annotated: Str, response_table: Str) {
  options = system.TreeOptions { max_total_bytes: Size.largest(), mode: 0o666 }
  file_trees.save_tree_with(folder, options, (edit tree) => {
    tree.add_file("annotated.fodt", fill: add => add(annotated))
    tree.add_file("responses.fodt", fill: add => add(response_table))
  })
}

fn summary(listings: [Listing]) -> Text {
  sections = listings.map(it => responses.section_of(it.entry.sighting.place))
  counts = Section.all.map(section => "{sections.count(it => it == section)} {section.outcome}")
  "{listings.size.with_noun("comment", "comments")}: {counts.join(", ")}"
}

fn earlier_summary(round: Round) -> Text {
  Round { listings, unmatched } = round
  matched = listings.count(it => it.row is not none)
  with_response = listings.count(it => it.row is some(row) and row.has_response())
    + unmatched.count((_, row) => row.has_response())
  "Earlier rows: {matched} matched, {unmatched.size} unmatched, {with_response} with a response"
}

fn without(comments: [Comment], take versions: List<Document>) -> List<Document> {
  remarks = Set.of(comments.map(comment => comment.remark))
  for edit version in versions { version.comments.retain(it => not remarks.has(it.remark)) }
  versions
}

fn read_table(file: cli.File) -> Rows {
  earlier.read(flat_xml.parse(io.read(file.path()))) catch e {
    fail match e {
      io.Error(problem) => Failure { messages: ["{problem.unquoted()}"] }
      flat_xml.Malformed(problem) =>
        failure(file, "it isn't a response table (.fodt): {problem.reason}")
      document.NotTextDocument(_) => failure(file, "it isn't a response table (.fodt)")
      earlier.Refused(problem) => failure(file, problem.reason)
      NoAnswer(_) => failure(file, "the XML parser didn't answer")
    }
  }
}

fn round_of(sighted: [Sighting], take tables: List<Table>, draft: Chapter, names: [Text]) -> Round {
  claim any collation.collate(_, _) returned entries {
    if (old tables).is_empty() {
      succeeds and any rounds.first(listed) returned round { listed == entries and round == result }
    } else if succeeds {
      any rounds.next(listed, _, _, _) returned round { listed == entries and round == result }
    }
  }

  entries = collation.collate(strays.reunited(sighted), draft)
  if tables.is_empty() { return rounds.first(entries) }
  remarks = Set.of(entries.map(it => it.sighting.remark))
  for edit it in tables { it.rows = earlier.clarified(it.rows, remarks, names) }
  var rows = pool.pooled(tables)
  matching.reconcile(edit rows, tables, entries, draft)
  rounds.next(entries, rows, draft, names)
}

fn log(message: Str) { Log.line("collate: {system.unquoted_line(message)}") }

fn run(options: Options) {
  // The save would refuse it too, but only after all the work.
  if io.exists(options.out.path()) {
    fail failure(options.out, "it already exists, and may hold responses, so name a new folder")
  }

  tables = options.earlier.map(file => Table { name: file.text(), rows: read_table(file) })
  (as_given, versions) = load(options.draft, struck.read_draft)
  nodes = labels.without_labeled(as_given)
  contents = document.read(nodes)
  draft = Chapter(contents.stories)
  own = sightings.in_file(annotate.draft_file, [contents], draft)

  // The comments from an earlier run come back as if from one more copy.
  files = [options.draft] + options.copies + [options.draft]
  numbered = sightings.in_file(files.size - 1, without(contents.comments, versions), draft)

  sighted = own + read_copies(options.copies, draft) + numbered
  names = files.map(file => shown_name(file))
  round = round_of(sighted, tables, draft, names)
  save(
    options.out.path(),
    annotate.annotate(nodes, draft, round.listings),
    responses.responses(round, draft, names),
  )
  Console.print(summary(round.listings))
  if not options.earlier.is_empty() { Console.print(earlier_summary(round)) }
  for warning in round.warnings(draft) { log(warning) }
}

fn main() -> u8 {
  options = cli.read<Options>("collate") catch e { return cli.report(e) }
  run(options) catch e {
    messages: List<Text> = match e {
      Failure(problem) => problem.messages
      pool.Clash(clash) => [clash.message()]
      io.Error(problem) => ["{problem.unquoted()}"]
      error.Error(problem) => ["{options.out.text()}: {problem}"]
      NoAnswer(_) => ["the XML parser didn't answer"]
      annotate.WouldAlterDraft(_) => ["internal error: the comments would alter the draft"]
      responses.WouldAlterComments(_) => ["internal error: the table would alter a comment"]
      flat_xml.Malformed(_) | document.NotTextDocument(_) => [
        "internal error: the output can't be read back",
      ]
    }

    for message in messages { log(message) }
    return 1
  }

  0
}
