const now = Moment.from_seconds(1_800_000_000)

test "a style's stage follows its waves, until it's withdrawn" {
  var rotation = Rotation.new(posted_at: now)
  expect rotation.stage() is :not_dealt
  rotation.end_wave()
  expect rotation.stage() is :not_dealt

  rotation.start_wave(Set.of(["alba"]), ends: now + 1h)
  expect rotation.stage() == :running(until: now + 1h)
  rotation.end_wave()
  expect rotation.stage() is :ended

  // It may be withdrawn once it has ended, or during a second look.
  if each(true, false) { rotation.start_wave(Set.of(["alba"]), ends: now + 2h) }
  rotation.withdraw()
  expect rotation.stage() is :withdrawn and rotation.holders.is_empty()
}

// The largest rotation that these boutiques can make, for limits.tests. Second looks can make
// everyone both a holder and served, and can add any number of waves.
pub fn fullest(ids: [Text]) -> Rotation {
  (everyone, last_wave) = (Set.of(ids), Size(1 << 56))
  Rotation {
    posted_at: now,
    wave: last_wave,
    ends: now,
    holders: everyone,
    served: Map.of(ids, id => (id, last_wave)),
    cut_short: everyone,
    exclusives: everyone,
  }
}
