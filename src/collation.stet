// Turns the sightings in all the files into one entry for each distinct comment.
import ./chapter { Chapter, Span }
import ./document { Remark }
import ./sightings { Sighting }

// `sighting` is the one that stands for the comment, and the rest is gathered from all of them.
pub data Entry { sighting: Sighting, files: List<Size>, links: List<Text> = [] }

// What a comment is about: its place in the current draft, or failing that, the words that its
// reviewer saw.
type Subject = placed(Span) | unplaced(before: Text, quotation: Text, after: Text)

// Two sightings are the same comment if they agree on this.
data Identity { remark: Remark, subject: Subject }

fn identity(sighting: Sighting) -> Identity {
  excerpt = sighting.excerpt
  Identity {
    remark: sighting.remark,
    subject: if sighting.place is :found(span) {
      :placed(span)
    } else {
      :unplaced(excerpt.before.plain, excerpt.quotation.plain, excerpt.after.plain)
    },
  }
}

// Returns the entries in the order of the response table.
pub fn collate(all: [Sighting], draft: Chapter) -> List<Entry> {
  // Nobody's comment is lost or reworded, and none is made up.
  claim every sighting in all {
    any entry in result {
      entry.sighting.remark == sighting.remark and entry.files.has(sighting.file)
    }
  }

  claim every entry in result {
    any sighting in all { sighting.remark == entry.sighting.remark }
  }

  // No comment is listed twice.
  claim has_no_repeats(result)

  same = reconciled(all)
  var entries = distinct(same)
  entries.sort_by(entry => rank(entry.sighting, draft))
  entries
}

spec fn has_no_repeats(entries: [Entry]) -> Bool {
  every i in 0..entries.size {
    every j in 0..i {
      identity(entries[i].sighting) != identity(entries[j].sighting)
    }
  }
}

spec fn lists(entry: Entry, sighting: Sighting) -> Bool {
  identity(entry.sighting) == identity(sighting) and entry.files.has(sighting.file)
}

fn distinct(all: [Sighting]) -> List<Entry> {
  // Every distinct comment has exactly one entry.
  claim every sighting in all {
    any entry in result { lists(entry, sighting) }
  }

  claim has_no_repeats(result)
  claim every entry in result { all.has(entry.sighting) }

  var entries = Map<Identity, Entry>()
  for at, sighting in all {
    invariant every key, entry in entries {
      identity(entry.sighting) == key and all.has(entry.sighting)
    }

    invariant every done in all[..at] {
      entries.get(identity(done)) is some(entry) and entry.files.has(done.file)
    }

    edit entry = entries.get_or_insert(identity(sighting), Entry { sighting, files: [] })
    _ = entry.files.push_unique(sighting.file)
    for link in sighting.links { _ = entry.links.push_unique(link) }
  }

  entries.values()
}

// A comment that was carried from one draft to the next may cover different words in each. This
// gives all its sightings the passage of the best one.
fn reconciled(all: [Sighting]) -> List<Sighting> {
  claim result.size == all.size
  claim every at, was in all {
    result[at].remark == was.remark and result[at].file == was.file
  }

  var best = Map<Remark, Sighting>()
  for remark, group in all.group_by(sighting => sighting.remark) {
    if has_time(remark) and can_be_one_comment(group) { best[remark] = best_placed(group) }
  }

  all.map(sighting => {
    model = best.get(sighting.remark) else sighting
    Sighting { ..sighting, excerpt: model.excerpt, place: model.place }
  })
}

fn best_placed(group: [Sighting]) -> Sighting {
  group.first_where(it => it.place is :found(_))
    else group.first_where(it => it.place is :tied(_))
    else group[0]
}

// Removing personal details from a file drops its comments' dates, or sets them all to a midnight.
fn has_time(remark: Remark) -> Bool {
  remark.date.contains("T") and not remark.date.contains("T00:00:00")
}

// A reviewer can paste one remark on several passages within a minute.
fn can_be_one_comment(group: [Sighting]) -> Bool {
  spans = Set.of(group.filter_map(it => if it.place is :found(span) { span } else { none }))
  Set.of(group.map(it => it.file)).size == group.size
    and spans.all(span => spans.all(other => span.overlaps(other)))
}

// Placed comments come first, in reading order. The rest are grouped by what they quote.
fn rank(sighting: Sighting, draft: Chapter) -> (Int, Size, Size, Text, Text, Text) {
  (section, span) = match sighting.place {
    :found(found) => (0, found)
    :tied(spans) => (1, spans[0])
    :gone => return (
      2,
      0,
      0,
      sighting.excerpt.quotation.plain,
      sighting.remark.author,
      sighting.remark.date,
    )
  }

  position = draft.start_of(span)
  (section, position.node, position.offset, "", sighting.remark.author, sighting.remark.date)
}
