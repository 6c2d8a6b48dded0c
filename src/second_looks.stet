// Giving one boutique a preview that the waves wouldn't deal to it.
part of showroom

// Lets a boutique that has had its preview join the running wave. If the waves have ended, it
// starts one for the boutique alone, even if it missed them all.
pub fn Showroom.give_second_look(edit self, id: Str, boutique: Str, now: Moment) {
  claim if succeeds { @holds(boutique, id) and not @is_over(id) }
  claim if (old self).preview_until(boutique, id, now) is not none { identical(self, old self) }
  claim @rotations.differs_only_at(old @rotations, id)

  // `State.rules` needs these.
  claim if succeeds and (old self).keeps_rivals_apart() { @keeps_rivals_apart() }
  claim if succeeds { @deals_in_turn(old self, now) }
  claim if succeeds { @keeps_styles_over(old self) }
  claim if succeeds { @is_only_dealt(old self) }
  claim if succeeds { (old self).has_been_dealt(id) and @has_been_dealt(id) }

  // Joining a wave takes nobody's preview or place in line, and doesn't make them wait any longer.
  claim if succeeds and (old self).running_until(id, now) is some(ends) {
    @running_until(id, now) == some(ends) and every other: Text {
      @awaits(other, id) == (old self).awaits(other, id)
        and (other == boutique or @holds(other, id) == (old self).holds(other, id))
    }
  }

  (style, profile) = (@style(id), @boutique(boutique).profile)
  if @rotation(id).stage() is :not_dealt { panic("a style is only saved once it has had a wave") }

  // The job may be late. Nobody can join a wave whose time is up, and those who are waiting go
  // next.
  if @rotation(id).stage() is :running(until) and until <= now { @deal_next_wave(id, now) }

  var rotation = @rotation(id)
  if rotation.stage() is :withdrawn {
    fail error.conflict("the style has been withdrawn", code: "withdrawn")
  }

  if rotation.preview_end(boutique, now) is not none { return }
  (is_running, has_had_it) = (rotation.stage() is :running(_), rotation.served.has(boutique))
  if is_running and not has_had_it {
    fail error.conflict("the boutique hasn't had its preview", code: "not_had_yet")
  }

  if not style.suits(profile) {
    fail error.conflict("the style no longer suits the boutique", code: "not_suited")
  }

  rivals = @rivals_of(boutique)
  rotation.check_no_exclusive(rivals)
  if rotation.holders.has_any(rivals) {
    fail error.conflict("a rival is previewing this style", code: "rival_has_preview")
  }

  // Once the waves have ended, only those who missed them take turns.
  if is_running or not has_had_it {
    own = @standing(boutique).priority(style.category, now)
    waiting = @waiting_for(style, rotation, now)
    if waiting.any(other => rivals.has(other.id) and other.priority.beats(own)) {
      fail error.conflict("a rival with a better claim is waiting", code: "rival_is_waiting")
    }
  }

  if is_running {
    rotation.join_wave(boutique)
  } else {
    @check_room_to_run()
    rotation.start_wave(Set.of([boutique]), ends: now + style.preview_hours * 1h)
  }

  @rotations.put(id, rotation)
}
