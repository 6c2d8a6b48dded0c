// Dealing a style to one wave after another.
part of showroom

import ./dealing { Candidate }

pub fn Showroom.rotation(self, id: Str) -> Rotation { error.found(@rotations.get(id)) }

// ## Who is previewing

pub fn Showroom.is_previewing(self, boutique: Str, style: Str, now: Moment) -> Bool {
  claim result == (@preview_until(boutique, style, now) is not none)

  @rotations.get(style) is some(rotation) and rotation.preview_end(boutique, now) is not none
}

// The styles that the boutique is previewing, and when each preview ends.
pub fn Showroom.previews(self, boutique: Str, now: Moment) -> Map<Text, Moment> {
  claim every style: Text { result.get(style) == @preview_until(boutique, style, now) }

  var previews = Map<Text, Moment>()
  for row in @rotations.all_by(it => it.ends.index) {
    invariant every style: Text {
      if previews.has(style) or _rest.rows_left().get(style) is none {
        previews.get(style) == @preview_until(boutique, style, now)
      }
    }

    if row.value().preview_end(boutique, now) is some(until) { previews[row.key()] = until }
  }

  previews
}

// ## Dealing

// Moves a style on to its next wave, unless it's over.
pub fn Showroom.advance(edit self, id: Str, now: Moment) {
  claim if (old self).has_every_style() and (old @rotations).row(id) is not none { succeeds }

  // The wave's boutiques have had their turn, and the style only stops when nobody is waiting.
  claim if succeeds and not (old self).is_over(id) {
    every boutique: Text {
      (if (old self).holds(boutique, id) { @has_served(boutique, id) })
        and (if @awaits(boutique, id) {
          not @is_over(id) and any a: Text { @holds(a, id) }
        })
    }
  }

  // A style that runs out of boutiques can still have a second look.
  claim if succeeds { @is_withdrawn(id) == (old self).is_withdrawn(id) }

  match @rotation(id).stage() {
    :not_dealt => panic("a style is only saved once it has had a wave")
    :running(_) => @deal_next_wave(id, now)
    :ended | :withdrawn => {}
  }
}

// Ends the style's wave, and starts another if anyone is still waiting. A wave that starts late,
// as after an outage, still gets its full time.
fn Showroom.deal_next_wave(edit self, id: Str, now: Moment) {
  claim if succeeds and (old self).keeps_rivals_apart() { @keeps_rivals_apart() }

  // The style goes only to those who were waiting for it, and to none ahead of their turn.
  claim if succeeds {
    every a: Text {
      if @holds(a, id) {
        (old self).awaits(a, id) and every b: Text {
          if (old self).awaits(b, id) and compete(@boutiques, b, a) {
            not (old self).is_ahead(b, a, @category_of(id), now)
          }
        }
      }
    }
  }

  // If anyone was waiting, someone gets it.
  claim if succeeds and (any b: Text { (old self).awaits(b, id) }) {
    any a: Text { @holds(a, id) }
  }

  // A first wave is counted once, and a later one isn't.
  claim if succeeds {
    if @is_newly_dealt(old self, id) {
      @counts_first_wave(old self, id, now)
    } else {
      identical(@standings, old @standings)
    }
  }

  // Whoever has to wait for a first look is then ahead of each rival who got it, in that category.
  claim if succeeds and not (old self).has_been_dealt(id) {
    every a: Text {
      every b: Text {
        if @holds(a, id) and @awaits(b, id) and compete(@boutiques, a, b) {
          @is_ahead(b, a, @category_of(id), now)
        }
      }
    }
  }

  style = @style(id)
  var rotation = @rotation(id)
  rotation.end_wave()

  waiting = @waiting_for(style, rotation, now)
  if not waiting.is_empty() {
    holders = @choose(waiting, style.category, now)
    rotation.start_wave(holders, ends: now + style.preview_hours * 1h)
    if rotation.wave == 1 {
      @record_first_wave(waiting, rotation.holders, style.category, now)
    }
  }

  @rotations.put(id, rotation)
}

fn Showroom.waiting_for(self, style: Style, rotation: Rotation, now: Moment) -> List<Candidate> {
  claim have_distinct_ids(result)
  claim every candidate in result {
    @describes(candidate, style.category, now)
      and is_waiting(@boutiques, style, rotation, candidate.id)
  }

  claim every id: Text {
    if is_waiting(@boutiques, style, rotation, id) {
      any candidate in result { candidate.id == id }
    }
  }

  everyone = @candidates(style.category, now)
  with_exclusives = everyone.filter(candidate => rotation.exclusives.has(candidate.id))
  everyone.filter(candidate => {
    style.suits(candidate.boutique.profile)
      and not rotation.served.has(candidate.id)
      and not rotation.holders.has(candidate.id)
      and not with_exclusives.any(other => candidate.competes_with(other))
  })
}

fn Showroom.candidates(self, category: Str, now: Moment) -> List<Candidate> {
  claim have_distinct_ids(result)
  claim every candidate in result { @describes(candidate, category, now) }
  claim every id: Text {
    if @boutiques.row(id) is not none {
      any candidate in result { candidate.id == id }
    }
  }

  @boutiques.all().to_list().map(((id, boutique)) => {
    standing = @standing(id)
    Candidate {
      id,
      boutique,
      priority: standing.priority(category, now),
      last_first_look: standing.last_first_look,
    }
  })
}

// The ids of those who go next.
fn Showroom.choose(self, waiting: [Candidate], category: Str, now: Moment) -> Set<Text> {
  proved require every candidate in waiting { @describes(candidate, category, now) }
  claim result.is_empty() == waiting.is_empty()
  claim every a in result {
    any candidate in waiting { candidate.id == a }
  }

  claim every a in result {
    every b in result { not compete(@boutiques, a, b) }
  }

  claim every a in result {
    every other in waiting {
      if compete(@boutiques, other.id, a) { not @is_ahead(other.id, a, category, now) }
    }
  }

  prove every a in waiting {
    every b in waiting { a.competes_with(b) == compete(@boutiques, a.id, b.id) }
  }

  wave = dealing.choose_wave(waiting)
  prove every a in wave {
    every b in wave { not compete(@boutiques, a.id, b.id) }
  }

  prove every a in wave {
    every b in waiting {
      if compete(@boutiques, b.id, a.id) { not @is_ahead(b.id, a.id, category, now) }
    }
  }

  chosen = Set.of(wave.map(candidate => candidate.id))
  prove every id in chosen {
    any a in wave { a.id == id }
  }

  chosen
}
