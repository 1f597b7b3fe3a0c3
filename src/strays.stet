// A stray is a numbered comment that isn't where any reviewer's copy puts it, because the authors
// have since rewritten or deleted its passage, or adopted what it proposed.
import ./collation
import ./flanks { Flanks }
import ./formatted
import ./sightings { Excerpt, Identity, Sighting }

// A comment of one file.
data Key { file: Size, identity: Identity }

fn key_of(sighting: Sighting) -> Key { Key { file: sighting.file, identity: sighting.identity() } }

fn Key.led_by(self, leader: Sighting) -> Key { Key { ..self, identity: leader.identity() } }

// Gives such a stray and its original one place, so that they're collated as one comment.
pub fn reunited(all: [Sighting]) -> List<Sighting> {
  // Nothing is changed but a comment's place, and what a numbered one quotes.
  claim result.size == all.size and every at, it in result {
    it == Sighting { ..all[at], place: it.place, repeat: it.repeat, excerpt: it.excerpt }
      and (it.is_numbered or it.excerpt == all[at].excerpt)
  }

  // Two comments of one file are never made one.
  claim every i, one in result {
    every j, other in result {
      if key_of(one) == key_of(other) { key_of(all[i]) == key_of(all[j]) }
    }
  }

  leaders = leaders_in(all)
  all.map(sighting => {
    leader = leaders.get(key_of(sighting)) else sighting
    moved = Sighting { ..sighting, place: leader.place, repeat: leader.repeat }
    if leader.place is :found(_) { return moved }

    // A comment that isn't placed is known by what it quotes.
    if sighting.is_numbered { Sighting { ..moved, excerpt: leader.excerpt } } else { sighting }
  })
}

// Returns the sighting whose place each comment is to take, if any.
fn leaders_in(all: [Sighting]) -> Map<Key, Sighting> {
  claim are_free(result, all)

  originals = Set.of(all.filter(it => not it.is_numbered).map(it => it.identity()))
  numbered = Set.of(all.filter(it => it.is_numbered).map(it => it.identity()))
  carried = collation.carried_remarks(all)
  unsettled = all
    .filter(
      it => not carried.has(it.remark) and not (it.is_numbered and originals.has(it.identity()))
    )
    .map(sighting => Unsettled { sighting, flanks: flanks.in_excerpt(sighting.excerpt) })

  groups = unsettled.group_by(it => (it.sighting.remark, it.sighting.is_numbered))
  var taken = Set.of(all.map(it => key_of(it))), leaders = Map<Key, Sighting>()
  for one in unsettled {
    invariant are_free(leaders, all)
    invariant every it in all { taken.has(key_of(it)) }
    invariant every key, leader in leaders { taken.has(key.led_by(leader)) }

    others = groups.get((one.sighting.remark, not one.sighting.is_numbered)) else continue
    key = key_of(one.sighting)

    // An original that has its numbered comment stays where it is, though a stray may join it.
    if leaders.has(key) or (originals.has(key.identity) and numbered.has(key.identity)) { continue }
    leader = others.first_where(
      it => one.follows(it) and not taken.has(key.led_by(it.sighting))
    )?.sighting else continue
    _ = taken.add(key.led_by(leader))
    leaders[key] = leader
  }

  leaders
}

// Each leader has the same remark. No other comment of the file has or takes its place.
spec fn are_free(leaders: Map<Key, Sighting>, all: [Sighting]) -> Bool {
  every key, leader in leaders {
    leader.remark == key.identity.remark
      and (every it in all { key_of(it) != key.led_by(leader) })
      and every other, theirs in leaders {
        other == key or other.led_by(theirs) != key.led_by(leader)
      }
  }
}

data Unsettled { sighting: Sighting, flanks: Flanks }

// A stray goes to the adopted text beside it. An original goes to a placed stray that's on the only
// location that an editor would be shown. Between the same words, they go to the stray if it's
// placed, and to the original if it's gone. Only the first holds if they may be on two like
// passages.
fn Unsettled.follows(self, other: Unsettled) -> Bool {
  (own, theirs) = (@sighting, other.sighting)
  has_same_flanks = @flanks == other.flanks and @flanks.are_enough()
  if own.is_numbered {
    :found(span) = own.place
      else return own.place is :gone
        and ((has_same_flanks and theirs.may_follow(own)) or @is_beside_adopted(theirs))
    theirs.place is :found(_) and span.overlaps_any(theirs.vicinity)
  } else {
    :found(span) = theirs.place else return false
    is_offered = own.place is :tied([offered]) and span.overlaps(offered)
    ((has_same_flanks and own.vicinity.is_empty()) or is_offered) and own.may_follow(theirs)
  }
}

// Typing over a numbered comment's words can leave it empty, at one end of the new ones.
fn Unsettled.is_beside_adopted(self, original: Sighting) -> Bool {
  seen = original.excerpt
  not original.vicinity.is_empty() and original.proposals.any(typed => {
    @flanks
        == flanks.in_excerpt(Excerpt { ..seen, before: formatted.join([copy seen.before, typed]) })
      or @flanks
        == flanks.in_excerpt(Excerpt { ..seen, after: formatted.join([typed, copy seen.after]) })
  })
}
