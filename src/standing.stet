// How a boutique has fared in past waves, which decides who goes first in the next.
import time

// A boutique's waits are forgotten once it has gone this long without one.
const memory = 720h

// `waits` counts the styles that it has had to wait for since it last kept a rival waiting, and
// `first_looks` counts the first looks in the season of its last one.
pub data Standing {
  waits: Size = 0,
  last_wait: Moment = Moment.epoch(),
  first_looks: Size = 0,
  last_first_look: Moment = Moment.epoch(),
}

// A standing as it counts at one moment.
pub data Priority { recent_waits: Size, first_looks: Size }

pub fn Standing.priority(self, now: Moment) -> Priority {
  claim result.recent_waits == if now - @last_wait < 720h { @waits } else { 0 }
  claim result.first_looks
    == if season_of(@last_first_look) == season_of(now) { @first_looks } else { 0 }

  Priority {
    recent_waits: if now - @last_wait < memory { @waits } else { 0 },
    first_looks: if are_same_season(@last_first_look, now) { @first_looks } else { 0 },
  }
}

pub fn Priority.beats(self, other: Priority) -> Bool {
  @recent_waits > other.recent_waits
    or (@recent_waits == other.recent_waits and @first_looks < other.first_looks)
}

pub fn Standing.after_wait(self, now: Moment) -> Standing {
  claim result.waits == @priority(now).recent_waits + 1 and result.last_wait == now
  claim result.first_looks == @first_looks and result.last_first_look == @last_first_look

  Standing { ..self, waits: @priority(now).recent_waits + 1, last_wait: now }
}

// Every first look is counted, but only one that a rival waited for uses up the boutique's turn.
pub fn Standing.after_first_look(self, now: Moment, rival_waited: Bool) -> Standing {
  claim result.waits == (if rival_waited { 0 } else { @waits }) and result.last_wait == @last_wait
  claim result.priority(now).first_looks == @priority(now).first_looks + 1
  claim result.last_first_look == now

  Standing {
    ..self,
    waits: if rival_waited { 0 } else { @waits },
    first_looks: @priority(now).first_looks + 1,
    last_first_look: now,
  }
}

// Whatever went before, a boutique that has just had to wait is ahead of the rival whose first look
// it waited for, and stays ahead for 30 days.
pub proof fn waiting_pays(waited: Standing, looked: Standing, now: Moment, later: Moment) {
  require 0s <= later - now < 720h
  claim if waited.after_wait(now) returns a
      and looked.after_first_look(now, rival_waited: true) returns b {
    a.priority(later).beats(b.priority(later))
  }
}

// Numbers the half-years. It's written apart from `are_same_season`, so that a slip can't hide.
spec fn season_of(moment: Moment) -> Int {
  time.date(moment).year * 2 + if time.date(moment).month >= 7 { 1 } else { 0 }
}

fn are_same_season(a: Moment, b: Moment) -> Bool {
  (first, second) = (time.date(a), time.date(b))
  first.year == second.year and (first.month <= 6) == (second.month <= 6)
}
