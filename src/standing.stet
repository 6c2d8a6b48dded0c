// How a boutique has fared in past waves, which decides who goes first in the next.
import time
import server/store

// A boutique's waits are all forgotten once it has gone this long without one in any category.
const memory = 720h

// `waits_by_category` counts the styles that it has had to wait for since it last kept a rival
// waiting in that category, and `first_looks` counts the first looks in the season of its last one.
pub data Standing {
  older_waits: Size = 0,  // from data that has no categories, and so for any that isn't listed
  last_wait: Moment = Moment.epoch(),
  first_looks: Size = 0,
  last_first_look: Moment = Moment.epoch(),
  waits_by_category: Map<Text, Size> = Map(),
}

pub Standing is store.Row { older_waits as "waits" }

// This includes waits that have since been forgotten.
pub fn Standing.waits_in(self, category: Str) -> Size {
  @waits_by_category.get(category) else @older_waits
}

pub fn Standing.recent_waits(self, category: Str, now: Moment) -> Size {
  claim result == if now - @last_wait < 720h { @waits_in(category) } else { 0 }

  if @has_waited_lately(now) { @waits_in(category) } else { 0 }
}

fn Standing.has_waited_lately(self, now: Moment) -> Bool { now - @last_wait < memory }

pub fn Standing.first_looks_this_season(self, now: Moment) -> Size {
  claim result == if season_of(@last_first_look) == season_of(now) { @first_looks } else { 0 }

  if are_same_season(@last_first_look, now) { @first_looks } else { 0 }
}

// A standing as it counts for one category, at one moment.
pub data Priority { recent_waits: Size, first_looks: Size }

pub fn Standing.priority(self, category: Str, now: Moment) -> Priority {
  claim result.recent_waits == @recent_waits(category, now)
  claim result.first_looks == @first_looks_this_season(now)

  Priority {
    recent_waits: @recent_waits(category, now),
    first_looks: @first_looks_this_season(now),
  }
}

pub fn Priority.beats(self, other: Priority) -> Bool {
  @recent_waits > other.recent_waits
    or (@recent_waits == other.recent_waits and @first_looks < other.first_looks)
}

pub fn Standing.after_wait(self, category: Str, now: Moment) -> Standing {
  claim every other: Text {
    result.waits_in(other) == @recent_waits(other, now) + if other == category { 1 } else { 0 }
  }

  claim result.last_wait == now
  claim result.first_looks == @first_looks and result.last_first_look == @last_first_look

  var next = Standing { ..self, last_wait: now }
  if not @has_waited_lately(now) { (next.older_waits, next.waits_by_category) = (0, Map()) }
  next.waits_by_category[category] = @recent_waits(category, now) + 1
  next
}

// Every first look is counted, but only one that a rival waited for uses up the boutique's turn,
// and only in that category.
pub fn Standing.after_first_look(self, category: Str, now: Moment, rival_waited: Bool) -> Standing {
  claim every other: Text {
    result.waits_in(other) == if rival_waited and other == category { 0 } else { @waits_in(other) }
  }

  claim result.last_wait == @last_wait
  claim result.first_looks_this_season(now) == @first_looks_this_season(now) + 1
  claim result.last_first_look == now

  var next = Standing {
    ..self,
    first_looks: @first_looks_this_season(now) + 1,
    last_first_look: now,
  }

  if rival_waited { next.waits_by_category[category] = 0 }
  next
}

// Whatever went before, a boutique that has just had to wait is ahead in that category of the rival
// whose first look it waited for, and stays ahead for 30 days.
pub proof fn waiting_pays(
  waited: Standing,
  looked: Standing,
  category: Str,
  now: Moment,
  later: Moment,
) {
  require 0s <= later - now < 720h
  claim if waited.after_wait(category, now) returns a
      and looked.after_first_look(category, now, rival_waited: true) returns b {
    a.priority(category, later).beats(b.priority(category, later))
  }
}

// Numbers the half-years. It's written apart from `are_same_season`, so that a slip can't hide.
spec fn season_of(moment: Moment) -> Int {
  time.date(moment).year * 2 + if time.date(moment).month >= 7 { 1 } else { 0 }
}

fn are_same_season(a: Moment, b: Moment) -> Bool {
  (first, second) = (time.date(a), time.date(b))
  first.year == second.year and (first.month <= 6) == (second.month <= 6)
}
