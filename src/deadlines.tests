import ./samples { at_100 }

const now = Moment.from_seconds(1_800_000_000)

fn load(due_in: Duration?, work: Duration, longest: Duration = 0s) -> Load {
  Load { due: due_in.map(delay => now + delay), estimate: Estimate { work, longest } }
}

fn offer(due_in: Duration?, pass: Pass, work_left: Duration = 0s) -> Offer {
  Offer { due: due_in.map(delay => now + delay), pass_across_shots: pass, work_left }
}

test "a shot is at risk once its work and a margin fill the time that's left" {
  expect not is_at_risk(now + 5h, [load(5h, 7h)], at_100(2), now)
  expect is_at_risk(now + 5h, [load(5h, 8h)], at_100(2), now)
  expect not is_at_risk(now + 5h, [load(5h, 8h)], at_100(3), now)
}

test "work that's due earlier or at the same time counts against a shot, and other work doesn't" {
  own = load(5h, 3h)
  expect is_at_risk(now + 5h, [own, load(each(4h, 5h), 2h)], at_100(1), now)
  expect not is_at_risk(now + 5h, [own, load(6h, 90h), load(none, 90h)], at_100(1), now)
}

test "another shot's slow frames put a close deadline at risk" {
  expect is_at_risk(now + 30m, [load(30m, 1m), load(none, 90h, longest: 1h)], at_100(3), now)
}

test "a late shot is at risk even if it's untimed, and one with no deadline never is" {
  expect is_at_risk(now - 1s, [load(-1s, 0s)], at_100(3), now)
  expect not is_at_risk(none, [load(none, 900h)], at_100(1), now)
  expect not is_at_risk(now + 24h * 365 * 7000, [load(24h * 365 * 7000, 900h)], at_100(1), now)
}

test "previews go first, and then the soonest deadline, and then the first offer" {
  expect choose([offer(1h, :final), offer(none, :fill), offer(none, :sparse)], [], at_100(1), now)
    == 2
  expect choose([offer(none, :final), offer(2h, :final), offer(1h, :final)], [], at_100(1), now)
    == 2
  expect choose([offer(none, :final), offer(none, :final)], [], at_100(1), now) == 0
}

test "a shot that's at risk goes before previews, but not before a shot that's due sooner" {
  expect choose([offer(9h, :sparse), offer(2h, :final)], [now + 2h], at_100(1), now) == 1
  expect choose([offer(2h, :sparse), offer(1h, :final)], [now + 2h], at_100(1), now) == 1
  expect choose([offer(2h, :final), offer(2h, :fill)], [now + 2h], at_100(1), now) == 1
}

// Chooses between shots that are all at risk, given as when each is due and its work left.
fn first_of(shots: [(Duration, Duration)], count: Int = 2) -> Int? {
  offers = shots.map(((due_in, work)) => offer(due_in, :final, work))
  choose(offers, offers.filter_map(one => one.due), at_100(count), now)
}

test "a shot is out of reach once its share of work exceeds its time, or it's late" {
  expect first_of([(5h, 10h), (9h, 1h)]) == 0
  expect first_of([(5h, 10h + 1ms), (9h, 1h)]) == 1
  expect first_of([(5h, 10h + 1ms), (9h, 1h)], count: 3) == 0
  expect first_of([(each(0s, -1s, -24h * 365 * 3000), 2h), (9h, 1h)]) == 1
}

test "it's passed over only for a shot with strictly less work, that's at risk and in reach" {
  expect first_of([(-1h, 1h), (9h, each(1h, 17h))]) == 0
  expect first_of([(-1h, 9h), (1h, 3h)]) == 0
  expect first_of([(-1h, 0s), (9h, 0s)]) == 0 and first_of([(-1h, 1ms), (9h, 0s)]) == 1
  expect choose(
    [offer(-1h, :final, 2h), offer(each(90h, none), :sparse)],
    [now - 1h],
    at_100(2),
    now,
  ) == 0
}

test "the shots that aren't passed over keep their order" {
  expect first_of([(-2h, 9h), (9h, 2h), (8h, 15h), (-1h, 1h)]) == 3
  expect first_of([(-2h, 9h), (9h, 2h), (8h, 15h)]) == 2
}

test "work goes at the total speed, and the one slow render at the fastest" {
  // 7 h of work takes 5 h and the render 3 h, which is 10 h with the margin.
  unequal = Capacity { total: 140, fastest: 120 }
  expect is_at_risk(now + 10h, [load(10h, 7h, longest: 216m)], unequal, now)
  expect not is_at_risk(now + 10h + 1ms, [load(10h + 1ms, 7h, longest: 216m)], unequal, now)
}

test "a shot's reach goes by the total speed" {
  small = offer(9h, :final, 1h)
  for (work, chosen) in [(7h, 0), (7h + 1ms, 1)] {
    offers = [offer(5h, :final, work), small]
    expect choose(offers, [now + 5h, now + 9h], Capacity { total: 140, fastest: 120 }, now)
      == chosen
  }
}
