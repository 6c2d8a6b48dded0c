fn at(text: Str) -> Moment { time.parse(text) else panic("it's a time") }

test "first looks are counted for each half of the year" {
  january = at("2027-01-01T00:00:00Z")
  rival_waited = each(true, false)
  standing = Standing {}
    .after_first_look("coats", january, rival_waited)
    .after_first_look("hats", january, rival_waited)
  expect standing.priority("coats", at("2027-06-30T23:59:59Z")).first_looks == 2
  expect standing.priority("coats", at("2028-01-01T00:00:00Z")).first_looks == 0

  july = at("2027-07-01T00:00:00Z")
  expect standing.priority("coats", july).first_looks == 0
  expect standing.after_first_look("coats", july, rival_waited).first_looks_this_season(july) == 1
}

test "waits are forgotten after 30 days without one" {
  start = at("2027-06-20T00:00:00Z")
  standing = Standing {}.after_wait("coats", start - 48h).after_wait("coats", start)
  expect standing.recent_waits("coats", start + 720h - 1ms) == 2
  expect standing.recent_waits("coats", start + 720h) == 0
  expect standing.after_wait("coats", start + 720h).recent_waits("coats", start + 720h) == 1
}

test "a wait in another category keeps recent waits, but doesn't bring back forgotten ones" {
  start = at("2027-06-20T00:00:00Z")
  standing = Standing { older_waits: 2, last_wait: start }.after_wait("coats", start)
  (later, expected) = each((start + 720h - 1ms, [3, 3, 2]), (start + 720h, [0, 1, 0]))
  next = standing.after_wait("hats", later)
  expect ["coats", "hats", "belts"].map(category => Int(next.recent_waits(category, later)))
    == expected
}
