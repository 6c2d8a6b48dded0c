// One style's way through the boutiques.
import error
import server/store

pub data Rotation {
  posted_at: Moment,
  wave: Size = 0,                   // the latest one, counting from 1
  ends: Moment? = none,             // when that wave ends, or none once the rotation is over
  holders: Set<Text> = Set(),       // the boutiques in that wave
  served: Map<Text, Size> = Map(),  // those who have had their preview, and the wave of their first
  cut_short: Set<Text> = Set(),     // those who have lost a preview partway through
  exclusives: Set<Text> = Set(),    // those whose rivals are kept from the style
  has_finished: Bool = false,       // whether it's over only because nobody was left waiting
}

pub data RotationIndexes { posted: store.Index<Moment>, ends: store.Due }

pub RotationIndexes is store.Indexes<Text, Rotation> {
  fn add_keys(edit self, _style: Text, rotation: Rotation) {
    @posted.add(rotation.posted_at)
    @ends.add(rotation.ends)
  }
}

// Older data doesn't say why a style is over, so there it counts as withdrawn.
pub fn Rotation.is_withdrawn(self) -> Bool { @ends is none and not @has_finished }

pub fn Rotation.start_wave(edit self, take holders: Set<Text>, ends: Moment) {
  @wave += 1
  @holders = holders
  @ends = ends
  @has_finished = false
}

pub fn Rotation.end_wave(edit self) {
  claim @holders.is_empty() and @ends is none
  claim @wave == old @wave and identical(@exclusives, old @exclusives)
  claim every boutique: Text {
    @served.has(boutique) == ((old @served).has(boutique) or (old @holders).has(boutique))
  }

  for holder in @holders {
    if not @served.has(holder) { @served[holder] = @wave }
  }

  @holders = Set()
  @ends = none
}

pub fn Rotation.check_no_exclusive(self, rivals: Set<Text>) {
  if @exclusives.has_any(rivals) {
    fail error.conflict("a rival already has this style exclusively", code: "rival_has_exclusive")
  }
}

// Whether the wave can't stay as it is, now that `boutique` has these rivals.
pub fn Rotation.clashes(self, boutique: Str, rivals: Set<Text>) -> Bool {
  @must_leave(boutique, rivals) or (@exclusives.has(boutique) and @holders.has_any(rivals))
}

fn Rotation.must_leave(self, boutique: Str, rivals: Set<Text>) -> Bool {
  @holders.has(boutique) and (@holders.has_any(rivals) or @exclusives.has_any(rivals))
}

// Ends a clash. If the boutique has the style exclusively, its rivals leave the wave, and otherwise
// it does. Leaving doesn't count as being served, so a whole first preview may come later.
pub fn Rotation.separate(edit self, boutique: Str, rivals: Set<Text>) {
  if @exclusives.has(boutique) {
    @cut_short.add_all(@holders.intersection(rivals))
    @holders.remove_all(rivals)
  }

  if @must_leave(boutique, rivals) {
    @holders.swap_remove(boutique)
    @cut_short.add(boutique)
  }
}

// When the boutique's preview ends, or none if it has none now. This doesn't wait for the next wave
// to be dealt, which may be late.
pub fn Rotation.preview_end(self, boutique: Str, now: Moment) -> Moment? {
  ends = try @ends
  if @holders.has(boutique) and now < ends { ends } else { none }
}
