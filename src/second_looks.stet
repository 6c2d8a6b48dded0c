// Giving one boutique a preview that the waves wouldn't deal to it.
part of showroom

type SecondLook =
  | joins_wave  // The boutique has had its preview, and a wave is running.
  | repeats     // It has had its preview, and the waves have ended.
  | makes_up    // The waves have ended, and it missed them all.

fn kind_of_second_look(rotation: Rotation, boutique: Str) -> SecondLook {
  has_had_it = rotation.served.has(boutique)
  match rotation.stage() {
    :running(_) if has_had_it => :joins_wave
    :ended if has_had_it => :repeats
    :ended => :makes_up
    :withdrawn => fail error.conflict("the style has been withdrawn", code: "withdrawn")
    :running(_) | :not_dealt =>
      fail error.conflict("the boutique hasn't had its preview", code: "not_had_yet")
  }
}

pub fn Showroom.give_second_look(edit self, id: Str, boutique: Str, now: Moment) {
  claim if succeeds { @holds(boutique, id) and not @is_over(id) }
  claim if (old self).preview_until(boutique, id, now) is not none { identical(self, old self) }
  claim @rotations.differs_only_at(old @rotations, id)

  // `State.rules` needs these.
  claim if succeeds and (old self).keeps_rivals_apart() { @keeps_rivals_apart() }
  claim if succeeds { @deals_in_turn(old self, now) }
  claim if succeeds { @keeps_styles_over(old self) }
  claim if succeeds { @is_only_dealt(old self) }
  claim if succeeds { (old self).has_been_dealt(id) and @has_been_dealt(id) }

  // Joining a wave takes nobody's preview or place in line, and doesn't make them wait any longer.
  claim if succeeds and (old self).running_until(id, now) is some(ends) {
    @running_until(id, now) == some(ends) and every other: Text {
      @awaits(other, id) == (old self).awaits(other, id)
        and (other == boutique or @holds(other, id) == (old self).holds(other, id))
    }
  }

  (style, profile) = (@style(id), @boutique(boutique).profile)

  // The job may be late. Nobody can join a wave whose time is up, and those who are waiting go
  // next.
  match @rotation(id).stage() {
    :not_dealt => panic("a style is only saved once it has had a wave")
    :running(until) => if until <= now { @deal_next_wave(id, now) }
    :ended | :withdrawn => {}
  }

  var rotation = @rotation(id)
  if rotation.preview_end(boutique, now) is not none { return }
  prove (old self).preview_until(boutique, id, now) is none
  kind = kind_of_second_look(rotation, boutique)
  if not style.suits(profile) {
    fail error.conflict("the style no longer suits the boutique", code: "not_suited")
  }

  rivals = @rivals_of(boutique)
  rotation.check_no_exclusive(rivals)
  rotation.check_no_preview(rivals)
  prove if (old self).keeps_rivals_apart() { @keeps_rivals_apart() }
  match kind {
    :joins_wave => {
      @check_turn(boutique, rivals, style, rotation, now)
      rotation.join_wave(boutique)
    }
    // A rival who is waiting has no wave to come, and is only dealt one because of this.
    :repeats => @start_wave_alone(boutique, style, edit rotation, now)
    :makes_up => {
      @check_turn(boutique, rivals, style, rotation, now)
      @start_wave_alone(boutique, style, edit rotation, now)
    }
  }

  prove if (old self).keeps_rivals_apart() { is_peaceful(@boutiques, rotation) }
  @rotations.put(id, rotation)
  prove (old self).is_over(id) or @passes_no_rival(old self, boutique, id, now)
  prove @rotations.row(id)?.ends
    == some((old self).running_until(id, now) else (now + style.preview_hours * 1h))
  prove @restarts_fairly(old self, boutique, id, now)
}

// Fails if a rival with a better claim is still waiting for the style.
fn Showroom.check_turn(
  self,
  boutique: Str,
  rivals: Set<Text>,
  style: Style,
  rotation: Rotation,
  now: Moment,
) {
  claim if succeeds {
    every rival in rivals {
      if is_waiting(@boutiques, style, rotation, rival) {
        not @is_ahead(rival, boutique, style.category, now)
      }
    }
  }

  own = @standing(boutique).priority(style.category, now)
  waiting = @waiting_for(style, rotation, now)
  if waiting.any(other => rivals.has(other.id) and other.priority.beats(own)) {
    fail error.conflict("a rival with a better claim is waiting", code: "rival_is_waiting")
  }
}

inline fn Showroom.start_wave_alone(
  self,
  boutique: Str,
  style: Style,
  edit rotation: Rotation,
  now: Moment,
) {
  @check_room_to_run()
  rotation.start_wave(Set.of([boutique]), ends: now + style.preview_hours * 1h)
}
