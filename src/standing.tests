fn at(text: Str) -> Moment { time.parse(text) else panic("it's a time") }

test "first looks are counted for each half of the year" {
  january = at("2027-01-01T00:00:00Z")
  rival_waited = each(true, false)
  standing =
    Standing {}.after_first_look(january, rival_waited).after_first_look(january, rival_waited)
  expect standing.priority(at("2027-06-30T23:59:59Z")).first_looks == 2
  expect standing.priority(at("2028-01-01T00:00:00Z")).first_looks == 0

  july = at("2027-07-01T00:00:00Z")
  expect standing.priority(july).first_looks == 0
  expect standing.after_first_look(july, rival_waited).priority(july).first_looks == 1
}

test "waits are forgotten after 30 days without one" {
  start = at("2027-06-20T00:00:00Z")
  standing = Standing {}.after_wait(start - 48h).after_wait(start)
  expect standing.priority(start + 720h - 1ms).recent_waits == 2
  expect standing.priority(start + 720h).recent_waits == 0
  expect standing.after_wait(start + 720h).priority(start + 720h).recent_waits == 1
}
