const now = Moment.from_seconds(1_800_000_000)

fn load(due_in: Duration?, work: Duration, longest: Duration = 0s) -> Load {
  Load { due: due_in.map(delay => now + delay), estimate: Estimate { work, longest } }
}

fn offer(due_in: Duration?, pass: Pass) -> Offer {
  Offer { due: due_in.map(delay => now + delay), pass }
}

test "a shot is at risk once its work and a margin fill the time that's left" {
  expect not is_at_risk(now + 5h, [load(5h, 7h)], 2, now)
  expect is_at_risk(now + 5h, [load(5h, 8h)], 2, now)
  expect not is_at_risk(now + 5h, [load(5h, 8h)], 3, now)
}

test "work that's due earlier or at the same time counts against a shot, and other work doesn't" {
  own = load(5h, 3h)
  expect is_at_risk(now + 5h, [own, load(each(4h, 5h), 2h)], 1, now)
  expect not is_at_risk(now + 5h, [own, load(6h, 90h), load(none, 90h)], 1, now)
}

test "another shot's slow frames put a close deadline at risk" {
  expect is_at_risk(now + 30m, [load(30m, 1m), load(none, 90h, longest: 1h)], 3, now)
}

test "a late shot is at risk even if it's untimed, and one with no deadline never is" {
  expect is_at_risk(now - 1s, [load(-1s, 0s)], 3, now)
  expect not is_at_risk(none, [load(none, 900h)], 1, now)
  expect not is_at_risk(now + 24h * 365 * 7000, [load(24h * 365 * 7000, 900h)], 1, now)
}

test "previews go first, and then the soonest deadline, and then the first offer" {
  expect choose([offer(1h, :final), offer(none, :fill), offer(none, :sparse)], []) == 2
  expect choose([offer(none, :final), offer(2h, :final), offer(1h, :final)], []) == 2
  expect choose([offer(none, :final), offer(none, :final)], []) == 0
}

test "a shot that's at risk goes before previews, but not before a shot that's due sooner" {
  expect choose([offer(9h, :sparse), offer(2h, :final)], [now + 2h]) == 1
  expect choose([offer(2h, :sparse), offer(1h, :final)], [now + 2h]) == 1
  expect choose([offer(2h, :final), offer(2h, :fill)], [now + 2h]) == 1
}
