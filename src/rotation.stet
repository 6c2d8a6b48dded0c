// One style's way through the boutiques.
import error
import server/store

// Where a style stands. Its first wave sets it running, and it has ended once nobody is left
// waiting. A second look can set it running again, but never once it's withdrawn.
pub type Stage = not_dealt | running(until: Moment) | ended | withdrawn

// `wave`, `ends` and `has_finished` are how its stage is saved. Read that by `stage`.
pub type Rotation {
  pub readonly posted_at: Moment,
  pub readonly wave: Size = 0,                   // the latest one, counting from 1
  pub readonly ends: Moment? = none,             // when that wave ends, if it's running
  pub readonly holders: Set<Text> = Set(),       // the boutiques in that wave
  pub readonly served: Map<Text, Size> = Map(),  // those who have had it, by their first wave
  pub readonly cut_short: Set<Text> = Set(),     // those who have lost a preview partway through
  pub readonly exclusives: Set<Text> = Set(),    // those whose rivals are kept from the style
  pub readonly has_finished: Bool = false,       // whether it ended, and wasn't withdrawn
}

pub Rotation is store.Row

pub data RotationIndexes { posted: store.Index<Moment>, ends: store.Due }

pub RotationIndexes is store.Indexes<Text, Rotation> {
  fn add_keys(edit self, _style: Text, rotation: Rotation) {
    @posted.add(rotation.posted_at)
    @ends.add(rotation.ends)
  }
}

// ## Stages

pub fn Rotation.new(posted_at: Moment) -> Rotation { Rotation { posted_at } }

// Older data has no `has_finished`, so a style that's over there counts as withdrawn.
pub fn Rotation.stage(self) -> Stage {
  if @wave == 0 { return :not_dealt }
  if @ends is some(ends) { return :running(until: ends) }
  if @has_finished { :ended } else { :withdrawn }
}

pub fn Rotation.start_wave(edit self, take holders: Set<Text>, ends: Moment) {
  @wave += 1
  @holders = holders
  @ends = ends
  @has_finished = false
}

// Ends the running wave. The style has then ended, unless another is started.
pub fn Rotation.end_wave(edit self) {
  claim @holders.is_empty() and @ends is none and @has_finished
  claim @wave == old @wave and identical(@exclusives, old @exclusives)
  claim every boutique: Text {
    @served.has(boutique) == ((old @served).has(boutique) or (old @holders).has(boutique))
  }

  for holder in @holders {
    if not @served.has(holder) { @served[holder] = @wave }
  }

  @holders = Set()
  @ends = none
  @has_finished = true
}

pub fn Rotation.withdraw(edit self) {
  @end_wave()
  @has_finished = false
}

// ## Who holds it

pub fn Rotation.join_wave(edit self, boutique: Str) { @holders.add(boutique) }

pub fn Rotation.add_exclusive(edit self, boutique: Str, rivals: Set<Text>) {
  @exclusives.add(boutique)
  @separate(boutique, rivals)
}

pub fn Rotation.check_no_exclusive(self, rivals: Set<Text>) {
  if @exclusives.has_any(rivals) {
    fail error.conflict("a rival already has this style exclusively", code: "rival_has_exclusive")
  }
}

pub fn Rotation.check_no_preview(self, rivals: Set<Text>) {
  if @holders.has_any(rivals) {
    fail error.conflict("a rival is previewing this style", code: "rival_has_preview")
  }
}

// Whether the wave can't stay as it is, now that `boutique` has these rivals.
pub fn Rotation.clashes(self, boutique: Str, rivals: Set<Text>) -> Bool {
  @must_leave(boutique, rivals) or (@exclusives.has(boutique) and @holders.has_any(rivals))
}

fn Rotation.must_leave(self, boutique: Str, rivals: Set<Text>) -> Bool {
  @holders.has(boutique) and (@holders.has_any(rivals) or @exclusives.has_any(rivals))
}

// Ends a clash. If the boutique has the style exclusively, its rivals leave the wave, and otherwise
// it does. Leaving doesn't count as being served, so a whole first preview may come later.
pub fn Rotation.separate(edit self, boutique: Str, rivals: Set<Text>) {
  if @exclusives.has(boutique) {
    @cut_short.add_all(@holders.intersection(rivals))
    @holders.remove_all(rivals)
  }

  if @must_leave(boutique, rivals) {
    @holders.swap_remove(boutique)
    @cut_short.add(boutique)
  }
}

// When the boutique's preview ends, or none if it has none now. This doesn't wait for the next wave
// to be dealt, which may be late.
pub fn Rotation.preview_end(self, boutique: Str, now: Moment) -> Moment? {
  ends = try @ends
  if @holders.has(boutique) and now < ends { ends } else { none }
}
