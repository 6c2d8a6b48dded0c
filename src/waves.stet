// Posting a style, and dealing it to one wave after another.
part of showroom

import ./dealing { Candidate }

// One edit to a boutique may have to change every rotation that's running.
pub const max_running = 1000

pub fn Showroom.style(self, id: Str) -> Style { error.found(@styles.get(id)) }
pub fn Showroom.rotation(self, id: Str) -> Rotation { error.found(@rotations.get(id)) }
pub fn Showroom.standing(self, id: Str) -> Standing { @standings.get(id) else Standing {} }

pub fn Showroom.is_previewing(self, boutique: Str, style: Str, now: Moment) -> Bool {
  claim result == (@preview_until(boutique, style, now) is not none)

  @rotations.get(style) is some(rotation) and rotation.preview_end(boutique, now) is not none
}

// The styles that the boutique is previewing, and when each preview ends.
pub fn Showroom.previews(self, boutique: Str, now: Moment) -> Map<Text, Moment> {
  claim every style: Text { result.get(style) == @preview_until(boutique, style, now) }

  var previews = Map<Text, Moment>()
  for row in @rotations.all_by(it => it.ends.index) {
    invariant every style: Text {
      if previews.has(style) or _rest.rows_left().get(style) is none {
        previews.get(style) == @preview_until(boutique, style, now)
      }
    }

    if row.value().preview_end(boutique, now) is some(until) { previews[row.key()] = until }
  }

  previews
}

pub fn Showroom.has_exclusive(self, boutique: Str, style: Str) -> Bool {
  @rotations.read(style, rotation => rotation.exclusives.has(boutique)) == some(true)
}

pub fn Showroom.post_style(edit self, id: Str, style: Style, now: Moment) {
  claim if succeeds { identical(@styles.row(id), some(style)) }

  @check_room_to_run()
  @styles.insert(id, style)
  @rotations.insert(id, Rotation.new(posted_at: now))
  @deal_next_wave(id, now)
  if @rotation(id).stage() is :not_dealt {
    fail error.conflict("no boutique carries that category at that price", code: "suits_nobody")
  }
}

fn Showroom.check_room_to_run(self) {
  if @rotations.all_by(it => it.ends.index).count() >= max_running {
    fail error.conflict("too many styles are in preview", code: "too_many_styles")
  }
}

// The running wave stays as it is, and later ones are dealt by the new price.
pub fn Showroom.correct_style(edit self, id: Str, correction: Correction) {
  claim succeeds == ((old @styles).row(id) is not none)
  claim @styles.differs_only_at(old @styles, id)
  claim if succeeds {
    @styles.row(id) is some(style)
      and (style.name, style.description, style.image_url, style.price)
        == (correction.name, correction.description, correction.image_url, correction.price)
  }

  Correction { name, description, image_url, price } = correction
  @styles.put(id, Style { ..@style(id), name, description, image_url, price })
}

// Moves a style on to its next wave, unless it's over.
pub fn Showroom.advance(edit self, id: Str, now: Moment) {
  claim if (old self).has_every_style() and (old @rotations).row(id) is not none { succeeds }

  // The wave's boutiques have had their turn, and the style only stops when nobody is waiting.
  claim if succeeds and not (old self).is_over(id) {
    every boutique: Text {
      (if (old self).holds(boutique, id) { @has_served(boutique, id) })
        and (if @awaits(boutique, id) {
          not @is_over(id) and any a: Text { @holds(a, id) }
        })
    }
  }

  // A style that runs out of boutiques can still have a second look.
  claim if succeeds { @is_withdrawn(id) == (old self).is_withdrawn(id) }

  match @rotation(id).stage() {
    :not_dealt => panic("a style is only saved once it has had a wave")
    :running(_) => @deal_next_wave(id, now)
    :ended | :withdrawn => {}
  }
}

// Ends the style's wave, and starts another if anyone is still waiting. A wave that starts late,
// as after an outage, still gets its full time.
fn Showroom.deal_next_wave(edit self, id: Str, now: Moment) {
  claim if succeeds and (old self).keeps_rivals_apart() { @keeps_rivals_apart() }

  // The style goes only to those who were waiting for it, and to none ahead of their turn.
  claim if succeeds {
    every a: Text {
      if @holds(a, id) {
        (old self).awaits(a, id) and every b: Text {
          if (old self).awaits(b, id) and compete(@boutiques, b, a) {
            not (old self).is_ahead(b, a, @category_of(id), now)
          }
        }
      }
    }
  }

  // If anyone was waiting, someone gets it.
  claim if succeeds and (any b: Text { (old self).awaits(b, id) }) {
    any a: Text { @holds(a, id) }
  }

  // Nobody loses a wait, except to a first look in that category that keeps a rival waiting.
  claim if succeeds {
    every a: Text {
      every category: Text {
        if @recent_waits(a, category, now) < (old self).recent_waits(a, category, now) {
          not (old self).has_been_dealt(id)
            and category == @category_of(id)
            and @keeps_rival_waiting(a, id)
        }
      }
    }
  }

  // A first wave is counted once, and a later one isn't.
  claim if succeeds {
    if @is_newly_dealt(old self, id) {
      @counts_first_wave(old self, id, now)
    } else {
      identical(@standings, old @standings)
    }
  }

  // Whoever has to wait for a first look is then ahead of each rival who got it, in that category.
  claim if succeeds and not (old self).has_been_dealt(id) {
    every a: Text {
      every b: Text {
        if @holds(a, id) and @awaits(b, id) and compete(@boutiques, a, b) {
          @is_ahead(b, a, @category_of(id), now)
        }
      }
    }
  }

  style = @style(id)
  var rotation = @rotation(id)
  rotation.end_wave()

  waiting = @waiting_for(style, rotation, now)
  if not waiting.is_empty() {
    holders = @choose(waiting, style.category, now)
    rotation.start_wave(holders, ends: now + style.preview_hours * 1h)
    if rotation.wave == 1 {
      @record_first_wave(waiting, rotation.holders, style.category, now)
    }
  }

  @rotations.put(id, rotation)
}

// Ends the style's wave, and deals no more.
pub fn Showroom.withdraw_style(edit self, id: Str) {
  claim succeeds == ((old @rotations).row(id) is not none)
  claim if succeeds {
    @is_withdrawn(id) and every boutique: Text { not @holds(boutique, id) }
  }

  var rotation = @rotation(id)
  rotation.withdraw()
  @rotations.put(id, rotation)
}

// Lets a boutique that has had its preview join the running wave. If the waves have ended, it
// starts one for the boutique alone, even if it missed them all.
pub fn Showroom.give_second_look(edit self, id: Str, boutique: Str, now: Moment) {
  claim if succeeds { @holds(boutique, id) and not @is_over(id) }
  claim if (old self).preview_until(boutique, id, now) is not none { identical(self, old self) }
  claim @rotations.differs_only_at(old @rotations, id)

  // `State.rules` needs these.
  claim if succeeds and (old self).keeps_rivals_apart() { @keeps_rivals_apart() }
  claim if succeeds { @deals_in_turn(old self, now) }
  claim if succeeds { @keeps_styles_over(old self) }
  claim if succeeds { @is_only_dealt(old self) }
  claim if succeeds { (old self).has_been_dealt(id) and @has_been_dealt(id) }

  // Joining a wave takes nobody's preview or place in line, and doesn't make them wait any longer.
  claim if succeeds and (old self).running_until(id, now) is some(ends) {
    @running_until(id, now) == some(ends) and every other: Text {
      @awaits(other, id) == (old self).awaits(other, id)
        and (other == boutique or @holds(other, id) == (old self).holds(other, id))
    }
  }

  (style, profile) = (@style(id), @boutique(boutique).profile)
  if @rotation(id).stage() is :not_dealt { panic("a style is only saved once it has had a wave") }

  // The job may be late. Nobody can join a wave whose time is up, and those who are waiting go
  // next.
  if @rotation(id).stage() is :running(until) and until <= now { @deal_next_wave(id, now) }

  var rotation = @rotation(id)
  if rotation.stage() is :withdrawn {
    fail error.conflict("the style has been withdrawn", code: "withdrawn")
  }

  if rotation.preview_end(boutique, now) is not none { return }
  (is_running, has_had_it) = (rotation.stage() is :running(_), rotation.served.has(boutique))
  if is_running and not has_had_it {
    fail error.conflict("the boutique hasn't had its preview", code: "not_had_yet")
  }

  if not style.suits(profile) {
    fail error.conflict("the style no longer suits the boutique", code: "not_suited")
  }

  rivals = @rivals_of(boutique)
  rotation.check_no_exclusive(rivals)
  if rotation.holders.has_any(rivals) {
    fail error.conflict("a rival is previewing this style", code: "rival_has_preview")
  }

  // Once the waves have ended, only those who missed them take turns.
  if is_running or not has_had_it {
    own = @standing(boutique).priority(style.category, now)
    waiting = @waiting_for(style, rotation, now)
    if waiting.any(other => rivals.has(other.id) and other.priority.beats(own)) {
      fail error.conflict("a rival with a better claim is waiting", code: "rival_is_waiting")
    }
  }

  if is_running {
    rotation.join_wave(boutique)
  } else {
    @check_room_to_run()
    rotation.start_wave(Set.of([boutique]), ends: now + style.preview_hours * 1h)
  }

  @rotations.put(id, rotation)
}

// Keeps the style from the boutique's rivals, starting now.
pub fn Showroom.confirm_exclusive(edit self, style: Str, boutique: Str) {
  claim if succeeds and (old self).keeps_rivals_apart() { @keeps_rivals_apart() }
  claim @keeps_exclusives(old self)
  claim if succeeds {
    @is_exclusive_to(boutique, style) and @honors_exclusives(old self)
  }

  // It's only refused for a rival's exclusive or confirmed order.
  claim if @rotations.row(style) is not none and @boutiques.row(boutique) is not none and fails {
    any rival: Text {
      (@is_exclusive_to(rival, style) or @has_confirmed_order(rival, style))
        and compete(@boutiques, boutique, rival)
    }
  }

  var rotation = @rotation(style)
  if rotation.exclusives.has(boutique) { return }

  rivals = @rivals_of(boutique)
  rotation.check_no_exclusive(rivals)
  if rivals.any(rival => @is_confirmed(rival, style)) {
    fail error.conflict("a rival's order for this style is confirmed", code: "rival_has_order")
  }

  rotation.add_exclusive(boutique, rivals)
  @rotations.put(style, rotation)
}

fn Showroom.waiting_for(self, style: Style, rotation: Rotation, now: Moment) -> List<Candidate> {
  claim have_distinct_ids(result)
  claim every candidate in result {
    @describes(candidate, style.category, now)
      and is_waiting(@boutiques, style, rotation, candidate.id)
  }

  claim every id: Text {
    if is_waiting(@boutiques, style, rotation, id) {
      any candidate in result { candidate.id == id }
    }
  }

  everyone = @candidates(style.category, now)
  with_exclusives = everyone.filter(candidate => rotation.exclusives.has(candidate.id))
  everyone.filter(candidate => {
    style.suits(candidate.boutique.profile)
      and not rotation.served.has(candidate.id)
      and not rotation.holders.has(candidate.id)
      and not with_exclusives.any(other => candidate.competes_with(other))
  })
}

fn Showroom.candidates(self, category: Str, now: Moment) -> List<Candidate> {
  claim have_distinct_ids(result)
  claim every candidate in result { @describes(candidate, category, now) }
  claim every id: Text {
    if @boutiques.row(id) is not none {
      any candidate in result { candidate.id == id }
    }
  }

  @boutiques.all().to_list().map(((id, boutique)) => {
    standing = @standing(id)
    Candidate {
      id,
      boutique,
      priority: standing.priority(category, now),
      last_first_look: standing.last_first_look,
    }
  })
}

// The ids of those who go next.
fn Showroom.choose(self, waiting: [Candidate], category: Str, now: Moment) -> Set<Text> {
  proved require every candidate in waiting { @describes(candidate, category, now) }
  claim result.is_empty() == waiting.is_empty()
  claim every a in result {
    any candidate in waiting { candidate.id == a }
  }

  claim every a in result {
    every b in result { not compete(@boutiques, a, b) }
  }

  claim every a in result {
    every other in waiting {
      if compete(@boutiques, other.id, a) { not @is_ahead(other.id, a, category, now) }
    }
  }

  prove every a in waiting {
    every b in waiting { a.competes_with(b) == compete(@boutiques, a.id, b.id) }
  }

  wave = dealing.choose_wave(waiting)
  prove every a in wave {
    every b in wave { not compete(@boutiques, a.id, b.id) }
  }

  prove every a in wave {
    every b in waiting {
      if compete(@boutiques, b.id, a.id) { not @is_ahead(b.id, a.id, category, now) }
    }
  }

  chosen = Set.of(wave.map(candidate => candidate.id))
  prove every id in chosen {
    any a in wave { a.id == id }
  }

  chosen
}

// A first look is a place in a style's first wave. Only that wave changes standings: if each later
// one counted as another wait, whoever came last could get two first looks to a rival's none.
fn Showroom.record_first_wave(
  edit self,
  waiting: [Candidate],
  holders: Set<Text>,
  category: Str,
  now: Moment,
) {
  proved require have_distinct_ids(waiting)
  claim identical(self, Showroom { ..old self, standings: @standings })
  claim every own in waiting {
    is_counted(own, @standing(own.id), (old self).standing(own.id), waiting, holders, category, now)
  }

  claim every id: Text {
    identical(@standing(id), (old self).standing(id)) or any own in waiting { own.id == id }
  }

  left_waiting = waiting.filter(candidate => not holders.has(candidate.id))
  for at, candidate in waiting {
    invariant every own in waiting[..at] {
      is_counted(
        own,
        @standing(own.id),
        (old self).standing(own.id),
        waiting,
        holders,
        category,
        now,
      )
    }

    invariant every id: Text {
      identical(@standing(id), (old self).standing(id)) or any own in waiting[..at] { own.id == id }
    }

    standing = @standing(candidate.id)
    if holders.has(candidate.id) {
      rival_waited = left_waiting.any(other => candidate.competes_with(other))
      @standings.put(candidate.id, standing.after_first_look(category, now, rival_waited))
    } else {
      @standings.put(candidate.id, standing.after_wait(category, now))
    }
  }
}
