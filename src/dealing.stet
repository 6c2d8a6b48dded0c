// Chooses one wave from the boutiques that are waiting for a style.
import ./boutique { Boutique }
import ./rivalry
import ./standing { Priority }

pub data Candidate { id: Text, boutique: Boutique, priority: Priority, last_first_look: Moment }

pub fn Candidate.competes_with(self, other: Candidate) -> Bool {
  rivalry.are_rivals(@id, @boutique, other.id, other.boutique)
}

// The spec's order, written apart from `Priority.beats` so that a slip there can't hide.
pub spec fn goes_before(a: Priority, b: Priority) -> Bool {
  if a.recent_waits == b.recent_waits {
    a.first_looks < b.first_looks
  } else {
    a.recent_waits > b.recent_waits
  }
}

pub fn choose_wave(waiting: [Candidate]) -> List<Candidate> {
  claim every chosen in result { waiting.has(chosen) }

  // No two rivals are in it.
  claim every a in result {
    every b in result { not a.competes_with(b) }
  }

  // Nobody goes before a rival with a better claim.
  claim every chosen in result {
    every other in waiting {
      if other.competes_with(chosen) { not goes_before(other.priority, chosen.priority) }
    }
  }

  // Nobody waits except for a rival, who has a better claim or is in the wave.
  claim every candidate in waiting {
    result.has(candidate)
      or (any other in waiting {
        other.competes_with(candidate) and goes_before(other.priority, candidate.priority)
      })
      or (any chosen in result { chosen.competes_with(candidate) })
  }

  // Somebody always goes, so every queue empties.
  claim result.is_empty() == waiting.is_empty()

  // Rivals who are both unbeaten have equal claims, so the longer without a first look goes first.
  var unbeaten = waiting.filter(candidate => not is_beaten(candidate, waiting))
  unbeaten.sort_by(candidate => candidate.last_first_look)

  prove if not waiting.is_empty() { unbeaten.has(best(waiting)) }

  var wave = List<Candidate>()
  for at, candidate in unbeaten {
    invariant every seen in unbeaten[..at] {
      wave.has(seen) or any chosen in wave { chosen.competes_with(seen) }
    }

    if not wave.any(chosen => chosen.competes_with(candidate)) { wave.push(candidate) }
  }

  wave
}

// Some candidate is behind nobody.
spec fn best(waiting: [Candidate]) -> Candidate {
  require not waiting.is_empty()
  claim waiting.has(result)
  claim every other in waiting { not goes_before(other.priority, result.priority) }

  last = waiting[waiting.size - 1]
  if waiting.size == 1 { return last }
  earlier = best(waiting[..waiting.size - 1])
  if goes_before(last.priority, earlier.priority) { last } else { earlier }
}

fn is_beaten(candidate: Candidate, waiting: [Candidate]) -> Bool {
  waiting.any(other => other.priority.beats(candidate.priority) and other.competes_with(candidate))
}
