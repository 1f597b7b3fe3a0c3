// A stray is a numbered comment that isn't where any reviewer's copy puts it. That's expected when
// the authors adopt a proposal, or when all that's left of a phrase is its own words.
import ./sightings { Identity, Sighting }

// A comment of one file.
data Key { file: Size, identity: Identity }

fn key_of(sighting: Sighting) -> Key { Key { file: sighting.file, identity: sighting.identity() } }

fn Key.led_by(self, leader: Sighting) -> Key { Key { ..self, identity: leader.identity() } }

// Gives such a stray and its original one place, so that they're collated as one comment.
pub fn reunited(all: [Sighting]) -> List<Sighting> {
  // Nothing but a comment's place is changed.
  claim result.size == all.size and every at, it in result {
    it == Sighting { ..all[at], place: it.place, repeat: it.repeat }
  }

  // Two comments of one file are never made one.
  claim every i, one in result {
    every j, other in result {
      if key_of(one) == key_of(other) { key_of(all[i]) == key_of(all[j]) }
    }
  }

  leaders = leaders_in(all)
  all.map(sighting => {
    leader = leaders.get(key_of(sighting)) else sighting
    Sighting { ..sighting, place: leader.place, repeat: leader.repeat }
  })
}

// Returns the sighting whose place each comment is to take, if any.
fn leaders_in(all: [Sighting]) -> Map<Key, Sighting> {
  claim are_free(result, all)

  originals = Set.of(all.filter(it => not it.is_numbered).map(it => it.identity()))
  unsettled = all.filter(it => {
    if it.is_numbered {
      it.place is :found(_) and not originals.has(it.identity())
    } else {
      not it.vicinity.is_empty() or it.place is :tied([_])
    }
  })

  groups = unsettled.group_by(it => (it.remark, it.is_numbered))
  var taken = Set.of(all.map(it => key_of(it))), leaders = Map<Key, Sighting>()
  for sighting in unsettled {
    invariant are_free(leaders, all)
    invariant every it in all { taken.has(key_of(it)) }
    invariant every key, leader in leaders { taken.has(key.led_by(leader)) }

    others = groups.get((sighting.remark, not sighting.is_numbered)) else continue
    key = key_of(sighting)
    if leaders.has(key) { continue }
    leader = others.first_where(it => follows(sighting, it) and not taken.has(key.led_by(it)))
      else continue
    _ = taken.add(key.led_by(leader))
    leaders[key] = leader
  }

  leaders
}

// Each leader is placed, and has the same remark. No other comment of the file has or takes its
// place.
spec fn are_free(leaders: Map<Key, Sighting>, all: [Sighting]) -> Bool {
  every key, leader in leaders {
    leader.place is :found(_)
      and leader.remark == key.identity.remark
      and (every it in all { key_of(it) != key.led_by(leader) })
      and every other, theirs in leaders {
        other == key or other.led_by(theirs) != key.led_by(leader)
      }
  }
}

// A stray goes to the adopted text beside it. An original goes to a stray if that's on the one
// location that an editor would be shown.
fn follows(sighting: Sighting, other: Sighting) -> Bool {
  :found(theirs) = other.place else return false
  match sighting.place {
    :found(own) => own.overlaps_any(other.vicinity)
    :tied([offered]) => theirs.overlaps(offered)
    else => false
  }
}
