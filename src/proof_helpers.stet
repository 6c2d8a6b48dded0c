// What one function of the showroom tells the next, so that the proofs go through. None of this is
// compiled, or is a promise to a user.
part of showroom

// ## For `save_boutique`

// As `is_peaceful`, but leaving out one boutique.
spec fn is_peaceful_without(boutiques: Boutiques, rotation: Rotation, left_out: Str) -> Bool {
  every a: Text {
    every b: Text {
      if rotation.holders.has(a) and (rotation.holders.has(b) or rotation.exclusives.has(b)) {
        a == left_out or b == left_out or not compete(boutiques, a, b)
      }
    }
  }
}

// The rotation is as it `was`, except that some boutiques may have left its wave.
spec fn has_only_shrunk(rotation: Rotation?, was: Rotation?) -> Bool {
  match (rotation, was) {
    (some(a), some(b)) => a.wave == b.wave
      and a.ends == b.ends
      and a.has_finished == b.has_finished
      and identical(a.served, b.served)
      and identical(a.exclusives, b.exclusives)
      and every boutique in a.holders { b.holders.has(boutique) }
    else => rotation is none and was is none
  }
}

// ## For `deal_next_wave`

// The candidate is a true copy of what's stored.
spec fn Showroom.describes(self, candidate: Candidate, category: Str, now: Moment) -> Bool {
  @boutiques.row(candidate.id) is some(boutique)
    and identical(boutique, candidate.boutique)
    and candidate.priority == @standing(candidate.id).priority(category, now)
}

spec fn have_distinct_ids(candidates: [Candidate]) -> Bool {
  every j in 0..candidates.size {
    every i in 0..j { candidates[i].id != candidates[j].id }
  }
}

// The candidate's standing has the first wave in which `holders` were chosen from `waiting`.
spec fn is_counted(
  own: Candidate,
  standing: Standing,
  was: Standing,
  waiting: [Candidate],
  holders: Set<Text>,
  category: Str,
  now: Moment,
) -> Bool {
  if not holders.has(own.id) { return adds_wait(standing, was, category, now) }
  rival_waited = any other in waiting { not holders.has(other.id) and own.competes_with(other) }
  adds_first_look(standing, was, category, now, rival_waited)
}
