// Posting a style, correcting it and withdrawing it.
part of showroom

// One edit to a boutique may have to change every rotation that's running.
pub const max_running = 1000

pub fn Showroom.style(self, id: Str) -> Style { error.found(@styles.get(id)) }

pub fn Showroom.post_style(edit self, id: Str, style: Style, now: Moment) {
  claim if succeeds { identical(@styles.row(id), some(style)) }

  // `State.rules` needs this.
  claim if succeeds { @deals_in_turn(old self, now) }

  @check_room_to_run()
  @styles.insert(id, style)
  @rotations.insert(id, Rotation.new(posted_at: now))
  @deal_next_wave(id, now)
  if @rotation(id).stage() is :not_dealt {
    fail error.conflict("no boutique carries that category at that price", code: "suits_nobody")
  }
}

fn Showroom.check_room_to_run(self) {
  if @rotations.all_by(it => it.ends.index).count() >= max_running {
    fail error.conflict("too many styles are in preview", code: "too_many_styles")
  }
}

// The running wave stays as it is, and later ones are dealt by the new price.
pub fn Showroom.correct_style(edit self, id: Str, correction: Correction) {
  claim succeeds == ((old @styles).row(id) is not none)
  claim @styles.differs_only_at(old @styles, id)
  claim if succeeds {
    @styles.row(id) is some(style)
      and (style.name, style.description, style.image_url, style.price)
        == (correction.name, correction.description, correction.image_url, correction.price)
  }

  Correction { name, description, image_url, price } = correction
  @styles.put(id, Style { ..@style(id), name, description, image_url, price })
}

// Ends the style's wave, and deals no more.
pub fn Showroom.withdraw_style(edit self, id: Str) {
  claim succeeds == ((old @rotations).row(id) is not none)
  claim if succeeds {
    @is_withdrawn(id) and every boutique: Text { not @holds(boutique, id) }
  }

  var rotation = @rotation(id)
  rotation.withdraw()
  @rotations.put(id, rotation)
}
