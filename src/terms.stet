// The terms in which guarantees.stet and the showroom's claims are stated. None of this is
// compiled, and it's written apart from the code that it describes.
part of showroom

// ## Boutiques and standings

type Boutiques = store.Table<Text, Boutique>

spec fn compete(boutiques: Boutiques, a: Str, b: Str) -> Bool {
  boutiques.row(a) is some(first)
    and boutiques.row(b) is some(second)
    and rivalry.are_rivals(a, first, b, second)
}

pub spec fn Showroom.are_rivals(self, a: Str, b: Str) -> Bool { compete(@boutiques, a, b) }

spec fn Showroom.is_ahead(self, a: Str, b: Str, category: Str, now: Moment) -> Bool {
  dealing.goes_before(@standing(a).priority(category, now), @standing(b).priority(category, now))
}

spec fn Showroom.recent_waits(self, boutique: Str, category: Str, now: Moment) -> Int {
  @standing(boutique).recent_waits(category, now)
}

// ## Where a style stands

spec fn Showroom.category_of(self, style: Str) -> Text { @styles.row(style)?.category else "" }

spec fn Showroom.has_been_dealt(self, style: Str) -> Bool {
  @rotations.row(style) is some(rotation) and rotation.wave > 0
}

spec fn Showroom.is_newly_dealt(self, before: Showroom, style: Str) -> Bool {
  @has_been_dealt(style) and not before.has_been_dealt(style)
}

// When the style's wave ends, or none if it has none or its time is up.
pub spec fn Showroom.running_until(self, style: Str, now: Moment) -> Moment? {
  ends = try @rotations.row(style)?.ends
  if ends > now { ends } else { none }
}

// The style has been withdrawn, or its last wave has ended.
pub spec fn Showroom.is_over(self, style: Str) -> Bool {
  @rotations.row(style) is some(rotation) and rotation.ends is none
}

// It's over, and not because its waves ran their course.
spec fn Showroom.is_withdrawn(self, style: Str) -> Bool {
  @rotations.row(style) is some(rotation) and rotation.ends is none and not rotation.has_finished
}

// ## Where a boutique stands with a style

// The style suits the boutique, which hasn't had its turn and has no rival with an exclusive.
spec fn is_waiting(boutiques: Boutiques, style: Style, rotation: Rotation, id: Str) -> Bool {
  boutiques.row(id) is some(boutique)
    and style.suits(boutique.profile)
    and not rotation.served.has(id)
    and not rotation.holders.has(id)
    and every other: Text {
      if rotation.exclusives.has(other) { not compete(boutiques, id, other) }
    }
}

spec fn Showroom.awaits(self, boutique: Str, id: Str) -> Bool {
  @styles.row(id) is some(style)
    and @rotations.row(id) is some(rotation)
    and is_waiting(@boutiques, style, rotation, boutique)
}

pub spec fn Showroom.holds(self, boutique: Str, style: Str) -> Bool {
  @rotations.row(style) is some(rotation) and rotation.holders.has(boutique)
}

// When the boutique's preview of the style ends, or none if it has none now. It's written apart
// from `Rotation.preview_end`, so that a slip there can't hide.
pub spec fn Showroom.preview_until(self, boutique: Str, style: Str, now: Moment) -> Moment? {
  rotation = try @rotations.row(style)
  if rotation.holders.has(boutique) and rotation.ends is some(ends) and ends > now {
    ends
  } else {
    none
  }
}

// The boutique has the style, and a rival that could have had it is left waiting.
spec fn Showroom.keeps_rival_waiting(self, boutique: Str, style: Str) -> Bool {
  @holds(boutique, style) and any rival: Text {
    @awaits(rival, style) and compete(@boutiques, boutique, rival)
  }
}

spec fn Showroom.has_served(self, boutique: Str, style: Str) -> Bool {
  @rotations.row(style) is some(rotation) and rotation.served.has(boutique)
}

// The boutique holds the style by a preview that it didn't have in `before`, though it has had the
// style already, or the waves had ended.
spec fn Showroom.looks_again(self, before: Showroom, boutique: Str, style: Str) -> Bool {
  @holds(boutique, style)
    and (@has_served(boutique, style) or before.is_over(style))
    and not (before.holds(boutique, style)
      and @rotations.row(style)?.ends == before.rotations.row(style)?.ends)
}

pub spec fn Showroom.is_exclusive_to(self, boutique: Str, style: Str) -> Bool {
  @rotations.row(style) is some(rotation) and rotation.exclusives.has(boutique)
}

spec fn Showroom.has_confirmed_order(self, boutique: Str, style: Str) -> Bool {
  @orders.row((boutique, style)) is some(order) and order.status is :confirmed
}
