// One style's way through the boutiques.
import server/store

pub data Rotation {
  posted_at: Moment,
  wave: Size = 0,                   // the latest one, counting from 1
  ends: Moment? = none,             // when that wave ends, or none once the rotation is over
  holders: Set<Text> = Set(),       // the boutiques in that wave
  served: Map<Text, Size> = Map(),  // those who have had their preview, and in which wave
}

pub data RotationIndexes { posted: store.Index<Moment>, ends: store.Due }

pub RotationIndexes is store.Indexes<Text, Rotation> {
  fn add_keys(edit self, _style: Text, rotation: Rotation) {
    @posted.add(rotation.posted_at)
    @ends.add(rotation.ends)
  }
}

pub fn Rotation.start_wave(edit self, take holders: Set<Text>, ends: Moment) {
  @wave += 1
  @holders = holders
  @ends = ends
}

pub fn Rotation.end_wave(edit self) {
  for holder in @holders { @served[holder] = @wave }
  @holders = Set()
  @ends = none
}

// When the boutique's preview ends, or none if it has none now. This doesn't wait for the next wave
// to be dealt, which may be late.
pub fn Rotation.preview_end(self, boutique: Str, now: Moment) -> Moment? {
  ends = try @ends
  if @holders.has(boutique) and now < ends { ends } else { none }
}
