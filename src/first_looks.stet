// Counting a style's first wave in the boutiques' standings.
part of showroom

pub fn Showroom.standing(self, id: Str) -> Standing { @standings.get(id) else Standing {} }

// A first look is a place in a style's first wave. Only that wave changes standings: if each later
// one counted as another wait, whoever came last could get two first looks to a rival's none.
fn Showroom.record_first_wave(
  edit self,
  waiting: [Candidate],
  holders: Set<Text>,
  category: Str,
  now: Moment,
) {
  proved require have_distinct_ids(waiting)
  claim identical(self, Showroom { ..old self, standings: @standings })
  claim every own in waiting {
    is_counted(own, @standing(own.id), (old self).standing(own.id), waiting, holders, category, now)
  }

  claim every id: Text {
    identical(@standing(id), (old self).standing(id)) or any own in waiting { own.id == id }
  }

  left_waiting = waiting.filter(candidate => not holders.has(candidate.id))
  for at, candidate in waiting {
    invariant every own in waiting[..at] {
      is_counted(
        own,
        @standing(own.id),
        (old self).standing(own.id),
        waiting,
        holders,
        category,
        now,
      )
    }

    invariant every id: Text {
      identical(@standing(id), (old self).standing(id)) or any own in waiting[..at] { own.id == id }
    }

    standing = @standing(candidate.id)
    if holders.has(candidate.id) {
      rival_waited = left_waiting.any(other => candidate.competes_with(other))
      @standings.put(candidate.id, standing.after_first_look(category, now, rival_waited))
    } else {
      @standings.put(candidate.id, standing.after_wait(category, now))
    }
  }
}
