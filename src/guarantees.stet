// What the showroom promises. `State.rules` proves that every change keeps each promise, where
// `before` is the showroom as that change found it. A promise comes first, and then its own terms.
// Those that several share are in terms.stet, and the rules' numbers are from NOTES.md.
part of showroom

// ## Rivals stay apart (rule 1)

// Two rivals never hold the same style's preview, nor does one whose rival has it exclusively.
pub spec fn Showroom.keeps_rivals_apart(self) -> Bool {
  every style: Text {
    if @rotations.row(style) is some(rotation) { is_peaceful(@boutiques, rotation) }
  }
}

// Nobody in the wave has a rival who is in it too, or who has the style exclusively.
spec fn is_peaceful(boutiques: Boutiques, rotation: Rotation) -> Bool {
  every a: Text {
    every b: Text {
      if rotation.holders.has(a) and (rotation.holders.has(b) or rotation.exclusives.has(b)) {
        not compete(boutiques, a, b)
      }
    }
  }
}

// ## The better claim goes first, and everyone is reached (rules 3 and 5)

// Each preview either began fairly since `before`, or still ends when it did then.
pub spec fn Showroom.deals_in_turn(self, before: Showroom, now: Moment) -> Bool {
  every style: Text {
    every boutique: Text {
      if @holds(boutique, style) {
        if @looks_again(before, boutique, style) {
          @restarts_fairly(before, boutique, style, now)
        } else if before.holds(boutique, style) {
          @rotations.row(style)?.ends == before.rotations.row(style)?.ends
        } else {
          @starts_fairly(before, boutique, style, now)
        }
      }
    }
  }
}

// The boutique may start a preview of the style at `now`, and has been given just the style's
// hours.
spec fn Showroom.starts_fairly(
  self,
  before: Showroom,
  boutique: Str,
  id: Str,
  now: Moment,
) -> Bool {
  @styles.row(id) is some(style)
    and @boutiques.row(boutique) is some(own)
    and style.suits(own.profile)
    and not before.has_served(boutique, id)
    and @has_been_dealt(id)  // or a first look could go uncounted
    and @rotations.row(id)?.ends == some(now + style.preview_hours * 1h)
    and @passes_no_rival(before, boutique, id, now)
}

// The boutique may start a second look at `now`. It ends with the running wave, or if there's none,
// after the style's hours. Once a style is over, only a boutique that missed it has to take its
// turn.
spec fn Showroom.restarts_fairly(
  self,
  before: Showroom,
  boutique: Str,
  id: Str,
  now: Moment,
) -> Bool {
  @styles.row(id) is some(style)
    and @boutiques.row(boutique) is some(own)
    and style.suits(own.profile)
    and before.preview_until(boutique, id, now) is none
    and @rotations.row(id)?.ends
      == some(before.running_until(id, now) else (now + style.preview_hours * 1h))
    and ((before.is_over(id) and before.has_served(boutique, id))
      or @passes_no_rival(before, boutique, id, now))
}

// None of the boutique's rivals who are still waiting for the style had a better claim.
spec fn Showroom.passes_no_rival(
  self,
  before: Showroom,
  boutique: Str,
  id: Str,
  now: Moment,
) -> Bool {
  every rival: Text {
    if @awaits(rival, id) and compete(@boutiques, rival, boutique) {
      not before.is_ahead(rival, boutique, @category_of(id), now)
    }
  }
}

// Nobody is marked as having had a style that they didn't hold, and no mark is lost.
pub spec fn Showroom.skips_nobody(self, before: Showroom) -> Bool {
  every style: Text {
    every boutique: Text {
      if before.has_served(boutique, style) {
        @has_served(boutique, style)
      } else if @has_served(boutique, style) {
        before.holds(boutique, style)
      } else {
        true
      }
    }
  }
}

// ## Turns are counted truly (rule 4)

// A style has only one first wave, which is counted once, and nothing else alters a standing.
// A change that posted two styles would need a wider rule.
pub spec fn Showroom.counts_truly(self, before: Showroom, now: Moment) -> Bool {
  (every style: Text {
    if before.has_been_dealt(style) { @has_been_dealt(style) }
  })
    and (every style: Text {
      if @is_newly_dealt(before, style) { @counts_first_wave(before, style, now) }
    })
    and (every a: Text {
      every b: Text {
        if @is_newly_dealt(before, a) and @is_newly_dealt(before, b) { a == b }
      }
    })
    and (identical(@standings, before.standings)
      or any style: Text { @is_newly_dealt(before, style) })
}

// The standings are those of `before`, with just the style's first wave added.
spec fn Showroom.counts_first_wave(self, before: Showroom, style: Str, now: Moment) -> Bool {
  category = @category_of(style)
  every boutique: Text {
    (standing, was) = (@standing(boutique), before.standing(boutique))
    if @holds(boutique, style) {
      adds_first_look(standing, was, category, now, @keeps_rival_waiting(boutique, style))
    } else if @awaits(boutique, style) {
      adds_wait(standing, was, category, now)
    } else {
      identical(standing, was)
    }
  }
}

// The standing is the one that `was`, after a first wave at `now` that the boutique was in.
spec fn adds_first_look(
  standing: Standing,
  was: Standing,
  category: Str,
  now: Moment,
  rival_waited: Bool,
) -> Bool {
  standing.first_looks == was.first_looks_this_season(now) + 1
    and standing.last_first_look == now
    and standing.last_wait == was.last_wait
    and every other: Text {
      standing.waits_in(other)
        == if rival_waited and other == category { 0 } else { was.waits_in(other) }
    }
}

// The same, for a first wave that it had to wait for.
spec fn adds_wait(standing: Standing, was: Standing, category: Str, now: Moment) -> Bool {
  standing.last_wait == now
    and standing.first_looks == was.first_looks
    and standing.last_first_look == was.last_first_look
    and every other: Text {
      standing.waits_in(other)
        == was.recent_waits(other, now) + if other == category { 1 } else { 0 }
    }
}

// No boutique has lost a recent wait since `before`, unless it has had the turn that it waited for:
// the first look at a new style in that category, ahead of a rival.
spec fn Showroom.keeps_turns(self, before: Showroom, now: Moment) -> Bool {
  every boutique: Text {
    every category: Text {
      if @recent_waits(boutique, category, now) < before.recent_waits(boutique, category, now) {
        any style: Text {
          not before.has_been_dealt(style)
            and category == @category_of(style)
            and @keeps_rival_waiting(boutique, style)
        }
      }
    }
  }
}

// `counts_truly` restates how turns are counted, so it could share a mistake with the code. This
// shows that its way of counting does no harm.
pub proof fn counting_keeps_turns(before: Showroom, after: Showroom, now: Moment) {
  claim if after.counts_truly(before, now) { after.keeps_turns(before, now) }
}

// ## A feed is exact (rule 6)

// A style that was over in `before` still is and has no new holder, unless it's running again for a
// second look alone. One that was withdrawn still is, so it's in no feed.
pub spec fn Showroom.keeps_styles_over(self, before: Showroom) -> Bool {
  every style: Text {
    (if before.is_withdrawn(style) { @is_withdrawn(style) })
      and (if before.is_over(style) {
        @stays_over(before, style) or @is_revived_for_one(before, style)
      })
  }
}

spec fn Showroom.stays_over(self, before: Showroom, style: Str) -> Bool {
  @is_over(style) and every boutique: Text {
    if @holds(boutique, style) { before.holds(boutique, style) }
  }
}

spec fn Showroom.is_revived_for_one(self, before: Showroom, style: Str) -> Bool {
  not @is_over(style) and any boutique: Text {
    @looks_again(before, boutique, style) and every other: Text {
      if @holds(other, style) { other == boutique }
    }
  }
}

// Every style that's been dealt can be shown.
pub spec fn Showroom.has_every_style(self) -> Bool {
  every style: Text {
    if @rotations.row(style) is not none { @styles.row(style) is not none }
  }
}

// ## An exclusive holds (rule 7)

// Every exclusive that had been confirmed in `before` still is.
pub spec fn Showroom.keeps_exclusives(self, before: Showroom) -> Bool {
  every style: Text {
    every boutique: Text {
      if before.is_exclusive_to(boutique, style) { @is_exclusive_to(boutique, style) }
    }
  }
}

// Since `before`, nobody has had an order confirmed against a rival's exclusive, or an exclusive
// against a rival's confirmed order.
pub spec fn Showroom.honors_exclusives(self, before: Showroom) -> Bool {
  every style: Text {
    every buyer: Text {
      every holder: Text {
        if @has_confirmed_order(buyer, style)
            and @is_exclusive_to(holder, style)
            and compete(@boutiques, buyer, holder) {
          before.has_confirmed_order(buyer, style) and before.is_exclusive_to(holder, style)
        }
      }
    }
  }
}

// ## Corrections and second looks cost nobody anything (rule 8)

// A style that was posted before `before` no longer reads as it did then.
pub spec fn Showroom.has_corrected(self, before: Showroom) -> Bool {
  any id: Text {
    before.styles.row(id) is not none and not identical(@styles.row(id), before.styles.row(id))
  }
}

// The showroom is as it was `before`, apart from its styles, which keep their categories and hours.
pub spec fn Showroom.is_only_corrected(self, before: Showroom) -> Bool {
  identical(self, Showroom { ..before, styles: @styles }) and every id: Text {
    (style, was) = (@styles.row(id), before.styles.row(id))
    style?.category == was?.category and style?.preview_hours == was?.preview_hours
  }
}

pub spec fn Showroom.has_given_second_look(self, before: Showroom) -> Bool {
  any style: Text {
    any boutique: Text { @looks_again(before, boutique, style) }
  }
}

// The showroom is as it was `before`, apart from its waves.
pub spec fn Showroom.is_only_dealt(self, before: Showroom) -> Bool {
  identical(self, Showroom { ..before, rotations: @rotations })
}

// ## A confirmed order is firm (rule 9)

// No style has more units confirmed than made.
pub spec fn Showroom.keeps_within_runs(self) -> Bool {
  @files_orders() and every style: Text {
    @units_sold(style) == (@runs.row(style)?.confirmed else 0)
      and (if @runs.row(style)?.units is some(made) { @units_sold(style) <= made })
  }
}

// Each order is stored under its own boutique and style.
pub spec fn Showroom.files_orders(self) -> Bool {
  every boutique: Text {
    every style: Text {
      if @orders.row((boutique, style)) is some(order) {
        order.boutique == boutique and order.style == style
      }
    }
  }
}

// The units in all of the style's confirmed orders. It's written apart from `Order.confirmed_units`
// and a run's count, so that a slip there can't hide.
spec fn Showroom.units_sold(self, style: Str) -> Int {
  @orders.sum(order => if order.style == style { units_given(order) } else { 0 })
}

spec fn units_given(order: Order) -> Int {
  if order.confirmed_quantities is some(given) {
    given.values().sum(units => Int(units))
  } else {
    0
  }
}

// An order's terms have only changed since `before` if it was placed during a preview, as the next
// revision and with the style as it then was.
pub spec fn Showroom.keeps_terms(self, before: Showroom, now: Moment) -> Bool {
  every boutique: Text {
    every style: Text {
      if @orders.row((boutique, style)) is some(order) {
        was = before.orders.row((boutique, style))
        (was is some(earlier) and have_same_terms(order, earlier))
          or (order.status is :requested
            and order.revision == (was?.revision else 0) + 1
            and before.preview_until(boutique, style, now) is not none
            and identical(some(order.details), before.styles.row(style)))
      }
    }
  }
}

spec fn have_same_terms(a: Order, b: Order) -> Bool {
  identical(a.details, b.details)
    and identical(a.quantities, b.quantities)
    and a.revision == b.revision
}

// If an order or a run has changed since `before`, nothing else has.
pub spec fn Showroom.orders_stand_apart(self, before: Showroom) -> Bool {
  (identical(@orders, before.orders) and identical(@runs, before.runs))
    or identical(self, Showroom { ..before, orders: @orders, runs: @runs })
}

// ## A new showroom

// It starts out with the promises that a change only has to keep.
pub proof fn new_showroom_is_valid() {
  claim Showroom.new().has_every_style() and Showroom.new().keeps_rivals_apart()
  claim Showroom.new().keeps_within_runs()
}
