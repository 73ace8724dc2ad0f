import ./computers { Change }
import ./samples { at_100, details, new_shot, previewed, range, render }

const now = Moment.from_seconds(1_800_000_000)
const steady = MonotonicTime.distant_past()

fn Schedule.next(edit self, computer: Str, after: Duration = 0s) -> Text {
  started = @start_next(computer, now + after, steady + after) else return "nothing"
  "{started.shot_name} v{started.job.version} {started.job.quality.name} {started.job.frame}"
}

fn Schedule.set(edit self, computer: Str, change: Change) {
  var settings = copy @settings
  settings.change(computer, change)
  @configure(settings)
}

test "each computer gets one render at a time, and no two get the same" {
  var plan = Schedule.new(["a", "b", "c"])
  plan.track("walk", new_shot(1, 1))
  expect plan.next("a") == "walk v1 rough 1" and plan.next("a") == "nothing"
  expect plan.next("b") == "walk v1 final 1" and plan.next("c") == "nothing"
}

test "an outdated render keeps its computer until it stops, but its frame is given out at once" {
  var plan = Schedule.new(["a", "b", "c"]), walk = new_shot(0, 8)
  plan.track("walk", walk)
  expect plan.next("a") == "walk v1 rough 0" and plan.next("b") == "walk v1 rough 8"
  walk.revise(walk.details, [range(7, 8)])
  plan.track("walk", walk)
  expect plan.is_wanted(plan.running["a"]) and not plan.is_wanted(plan.running["b"])
  expect plan.next("b") == "nothing" and plan.next("c") == "walk v2 rough 8"
  plan.release("b", :canceled, steady)
  expect plan.next("b") == "walk v2 rough 4"
}

test "a render isn't wanted once its shot is gone" {
  var plan = Schedule.new(["a"])
  plan.track("walk", new_shot(1, 1))
  _ = plan.next("a")
  plan.forget("walk")
  expect not plan.is_wanted(plan.running["a"])
}

test "a shot waits for another's preview, until its deadline comes close" {
  var plan = Schedule.new(["a", "b"]), promised = Shot.new(2, details(range(1, 3), now + 2h))
  render(edit promised, [1, 2, 3], :rough)
  render(edit promised, [1], :final, 20m)
  plan.track("walk", new_shot(1, 99))
  plan.track("promised", promised)
  expect plan.next("a", after: 69m) == "walk v1 rough 1"
  expect plan.next("b", after: 70m) == "promised v1 final 3"
}

test "a shot that's due this instant, or long ago, goes before a preview and a later deadline" {
  due = each(now, now - 1s, now - 24h * 365 * 3000)
  var plan = Schedule.new(["a"]), late = Shot.new(2, details(range(1, 1), due))
  render(edit late, [1], :rough, 0s)
  plan.track("walk", new_shot(1, 9))
  plan.track("next", Shot.new(3, details(range(1, 9), now + each(1s, 24h * 365 * 7000))))
  plan.track("late", late)
  expect plan.next("a") == "late v1 final 1"
}

test "a late shot is at risk until it's finished, but not while it's paused" {
  var plan = Schedule.new(["a"]), late = Shot.new(2, details(range(1, 1), now - 1h))
  plan.track("late", late)
  expect plan.at_risk(now).keys() == ["late"]
  plan.pause("late")
  expect plan.at_risk(now).is_empty() and plan.next("a") == "nothing"
  plan.track("late", late)
  expect plan.at_risk(now).keys() == ["late"]
  render(edit late, [1], :final)
  plan.track("late", late)
  expect plan.at_risk(now).is_empty()
}

test "a frame that fails on one computer goes to the next, and the first isn't counted on" {
  var plan = Schedule.new(["down", "b", "c"])
  plan.track("walk", new_shot(1, 9))
  expect plan.next("down") == "walk v1 rough 1" and plan.capacity() == at_100(3)
  plan.release("down", :failed(0s), steady)
  expect plan.next("down") == "nothing" and plan.capacity() == at_100(2)
  expect plan.next("b") == "walk v1 rough 1"
  expect plan.next("down", after: 1s) == "walk v1 rough 9"
  plan.release("down", :succeeded, steady + 2s)
  expect plan.capacity() == at_100(3)
}

test "a broken shot doesn't keep a computer from the others, and a new version is tried at once" {
  var plan = Schedule.new(["a", "b"]), broken = new_shot(1, 9)
  plan.track("broken", broken)
  plan.track("walk", new_shot(1, 9))
  expect plan.next("a") == "broken v1 rough 1"
  plan.release("a", :failed(0s), steady)
  expect plan.next("a") == "walk v1 rough 1" and plan.capacity() == at_100(2)
  plan.release("a", :succeeded, steady)
  broken.revise(broken.details, [])
  plan.track("broken", broken)
  expect plan.next("a") == "broken v2 rough 1"
}

test "a computer is counted on until it fails at every unfinished shot" {
  var plan = Schedule.new(["down", "b"])
  for name in ["jump", "run", "walk"] { plan.track(name, new_shot(1, 9)) }
  for name in ["jump", "run", "walk"] {
    expect plan.capacity() == at_100(2) and plan.next("down") == "{name} v1 rough 1"
    plan.release("down", :failed(0s), steady)
  }

  expect plan.capacity() == at_100(1)
}

test "the failure of an earlier version's render doesn't hold back the latest" {
  var plan = Schedule.new(["a"]), walk = new_shot(1, 9)
  plan.track("walk", walk)
  expect plan.next("a") == "walk v1 rough 1"
  walk.revise(walk.details, [range(1, 1)])
  plan.track("walk", walk)
  plan.release("a", :failed(0s), steady)
  expect plan.next("a") == "walk v2 rough 1"
}

test "shots that would each be in time alone are at risk together" {
  var plan = Schedule.new(["a"]), promised = Shot.new(2, details(range(1, 2), now + 2h))
  render(edit promised, [1, 2], :rough)
  render(edit promised, [1], :final, 10m)
  for count in 1..=9 {
    expect plan.at_risk(now).is_empty()
    plan.track("shot {count}", promised)
  }

  expect plan.at_risk(now).size == 9
}

// A late shot whose one final has crashed twice on "a", the second time after 10 s and at 1 m.
fn after_two_crashes() -> Schedule {
  var plan = Schedule.new(["a", "b"]), late = Shot.new(2, details(range(1, 1), now - 1h))
  render(edit late, [1], :rough)
  plan.track("late", late)
  plan.track("walk", new_shot(1, 9))
  expect plan.next("a") == "late v1 final 1"
  plan.release("a", :failed(40s), steady + 40s)
  expect plan.next("a", after: 50s) == "late v1 final 1"
  plan.release("a", :failed(10s), steady + 1m)
  plan
}

test "a second failure holds the retry back for nine times as long as it ran" {
  var plan = after_two_crashes()
  expect plan.next("a", after: 150s - 1ms) == "walk v1 rough 1"
  plan.release("a", :succeeded, steady + 150s)
  expect plan.next("a", after: 150s) == "late v1 final 1"
}

test "a hold doesn't apply to another computer, or to a new version" {
  var plan = after_two_crashes()
  if each(true, false) {
    expect plan.next("b", after: 1m) == "late v1 final 1"
  } else {
    var late = copy (plan.get("late") else panic("it's tracked"))
    late.revise(late.details, [])
    plan.track("late", late)
    expect plan.next("a", after: 1m) == "late v2 final 1"
  }
}

test "with no other work a retry only waits for its rest, and a quick failure ends no hold" {
  var plan = after_two_crashes()
  plan.pause("walk")
  expect plan.next("a", after: 61s) == "nothing" and plan.next("a", after: 62s) == "late v1 final 1"
  plan.release("a", :failed(1s), steady + 63s)
  plan.track("walk", new_shot(1, 9))
  expect plan.next("a", after: 149s) == "walk v1 rough 1"
}

test "a hold covers all of the shot's failed renders, and none that are untried" {
  var plan = Schedule.new(["a", "b"]), late = Shot.new(2, details(range(1, 2), now - 1h))
  render(edit late, [1, 2], :rough)
  plan.track("late", late)
  plan.track("walk", new_shot(1, 9))
  expect plan.next("a") == "late v1 final 1" and plan.next("b") == "late v1 final 2"
  plan.release("a", :failed(1m), steady + 1m)
  expect plan.next("a", after: 2m) == "late v1 final 1"
  plan.release("a", :failed(1m), steady + 3m)

  // Frame 2 has failed only on the other computer, so it's untried here.
  plan.release("b", :failed(3m), steady + 3m)
  expect plan.next("a", after: 4m) == "late v1 final 2"
  plan.release("a", :failed(1m), steady + 5m)
  expect plan.next("a", after: 6m) == "walk v1 rough 1"
}

// A shot of two frames, whose finals are all that's left, and are guessed to take `work`.
fn due_shot(work: Duration, due_in: Duration) -> Shot { previewed(2, now + due_in, work / 20) }

test "a shot that's passed over gets the computers that the smaller one has no work for" {
  var plan = Schedule.new(["a", "b", "c"])
  plan.track("walk", new_shot(1, 9))
  plan.track("big", due_shot(10h, 1h))
  plan.track("small", due_shot(1h, 2h))
  expect plan.next("a") == "small v1 final 1" and plan.next("b") == "small v1 final 2"
  expect plan.next("c") == "big v1 final 1"
}

test "a shot isn't passed over for one whose retries are held back" {
  var plan = Schedule.new(["a"]), small = due_shot(1h, 2h)
  render(edit small, [2], :final, 30m)
  plan.track("big", due_shot(10h, 1h))
  plan.track("small", small)
  for minutes in [0, 2] {
    expect plan.next("a", after: 1m * minutes) == "small v1 final 1"
    plan.release("a", :failed(1m), steady + 1m * (minutes + 1))
  }

  expect plan.next("a", after: 4m) == "big v1 final 1"
}

test "a computer that isn't counted on doesn't keep a shot in reach" {
  var plan = Schedule.new(["down", "b"])
  plan.track("big", due_shot(3h, 2h))
  plan.track("small", due_shot(1h, 3h))
  for name in ["big", "small"] {
    expect plan.next("down") == "{name} v1 final 1"
    plan.release("down", :failed(0s), steady)
  }

  expect plan.next("b") == "small v1 final 1"
}

test "a computer that's off starts nothing and isn't counted on, and its frame is given out at once" {
  var plan = Schedule.new(["a", "b", "c"])
  plan.track("walk", new_shot(1, 9))
  expect plan.next("a") == "walk v1 rough 1"
  for computer in ["a", "b"] { plan.set(computer, Change { is_on: false }) }
  expect not plan.is_wanted(plan.running["a"]) and plan.capacity() == at_100(1)
  expect plan.next("b") == "nothing" and plan.next("c") == "walk v1 rough 1"

  // Its render is already being stopped, so it can't count as under way again.
  plan.set("a", Change { is_on: true })
  expect not plan.is_wanted(plan.running["a"]) and plan.capacity() == at_100(2)
  plan.release("a", :canceled, steady)
  expect plan.next("a") == "walk v1 rough 9"
}

test "the fastest computer chooses first, and equal ones in the order that they were given" {
  var plan = Schedule.new(["d", "c", "b", "a"])
  expect plan.fastest_first() == ["d", "c", "b", "a"]
  plan.set("d", Change { speed: 99 })
  plan.set("b", Change { speed: 101 })
  expect plan.fastest_first() == ["b", "c", "a", "d"]
}

test "deadlines count on the speeds of the computers that are on and working, or else one at 100" {
  var plan = Schedule.new(["tower", "desk", "laptop"])
  plan.track("walk", new_shot(1, 9))
  plan.set("tower", Change { speed: 300 })
  plan.set("laptop", Change { speed: 20 })
  plan.set("other", Change { speed: 1000 })
  expect plan.capacity() == Capacity { total: 420, fastest: 300 }
  _ = plan.next("tower")
  plan.release("tower", :failed(0s), steady)
  expect plan.capacity() == Capacity { total: 120, fastest: 100 }
  plan.set("desk", Change { is_on: false })
  expect plan.capacity() == Capacity { total: 20, fastest: 20 }
  plan.set("laptop", Change { is_on: false })
  expect plan.capacity() == at_100(1)
}

// Each computer is named for its speed.
fn with_speeds(speeds: [Speed]) -> Schedule {
  var plan = Schedule.new(speeds.map(speed => "{speed}"))
  for speed in speeds { plan.set("{speed}", Change { speed }) }
  plan
}

test "a computer joins a final, but no rough, if it's twice as fast as all that are on it" {
  var plan = with_speeds([10, 20, 39, 40, 79, 80])
  plan.track("walk", new_shot(1, 1))
  expect plan.next("10") == "walk v1 rough 1" and plan.next("20") == "walk v1 final 1"
  expect plan.next("39") == "nothing" and plan.next("40") == "walk v1 final 1"
  expect plan.next("79") == "nothing" and plan.next("80") == "walk v1 final 1"
}

test "joining goes by the speeds as they're now set" {
  var plan = Schedule.new(["a", "b"])
  plan.track("walk", previewed(1))
  expect plan.next("a") == "walk v1 final 1" and plan.next("b") == "nothing"
  plan.set("a", Change { speed: 50 })
  expect plan.next("b") == "walk v1 final 1"
}

test "it joins the final whose fastest computer is slowest, from the latest version" {
  var plan = with_speeds([30, 10, 20, 100, 200, 400]), walk = previewed(3)
  plan.track("walk", walk)
  expect plan.next("30") == "walk v1 final 1" and plan.next("10") == "walk v1 final 3"
  expect plan.next("20") == "walk v1 final 2"
  walk.revise(walk.details, [])
  plan.track("walk", walk)
  expect plan.next("100") == "walk v2 final 3" and plan.next("200") == "walk v2 final 2"
  expect plan.next("400") == "walk v2 final 1"
}

test "it doesn't join while it rests or the shot is paused, nor where it has failed" {
  var plan = with_speeds([10, 20, 100])
  plan.track("walk", previewed(2))
  expect plan.next("10") == "walk v1 final 1" and plan.next("20") == "walk v1 final 2"
  expect plan.next("100") == "walk v1 final 1"
  plan.release("100", :failed(0s), steady)
  expect plan.is_wanted(plan.running["10"]) and plan.next("100", after: 999ms) == "nothing"
  plan.pause("walk")
  expect plan.next("100", after: 1s) == "nothing"
  plan.track("walk", previewed(2))
  expect plan.next("100", after: 1s) == "walk v1 final 2"
}

test "joining comes last in a shot at risk, and otherwise after every shot's work" {
  is_at_risk = each(true, false)
  var plan = with_speeds([10, 100, 101, 102])
  plan.track("rush", previewed(2, now + if is_at_risk { 1s } else { 9h }))
  expect plan.next("10") == "rush v1 final 1"
  plan.track("walk", previewed(1))
  expect plan.next("100") == "rush v1 final 2"
  expect plan.next("101") == if is_at_risk { "rush v1 final 1" } else { "walk v1 final 1" }
  expect plan.next("102") == if is_at_risk { "walk v1 final 1" } else { "rush v1 final 1" }
}

test "joining goes before a held retry, in its shot or another, but after one that isn't held" {
  (is_held, is_same_shot) = (each(true, false), each(true, false))
  var plan = with_speeds([10, 100])
  plan.track("late", previewed(if is_same_shot { 2 } else { 1 }, now - 1h))
  expect plan.next("100") == "late v1 final 1"
  plan.track("walk", previewed(1))
  joined = if is_same_shot { "late v1 final 2" } else { "walk v1 final 1" }
  expect plan.next("10") == joined
  plan.release("100", :failed(10s), steady + 10s)
  if is_same_shot { plan.forget("walk") }
  if is_held {
    expect plan.next("100", after: 20s) == "late v1 final 1"
    plan.release("100", :failed(10s), steady + 30s)
  }

  expect plan.next("100", after: 1m) == if is_held { joined } else { "late v1 final 1" }
}

test "a shot that's out of reach is passed over for a join in a smaller one at risk" {
  var plan = with_speeds([10, 100]), small = due_shot(1h, 2h)
  render(edit small, [2], :final, 30m)
  plan.track("big", due_shot(10h, 1h))
  plan.track("small", small)
  expect plan.next("10") == "small v1 final 1" and plan.next("100") == "small v1 final 1"
}

type Spare = Int where 0 <= it <= 30

// A rough takes 0.1 s and a final 1 s, on one computer.
test "whichever frames were imported, a deadline that can be met beside a long shot is" (
  imported: [Bool; 16],
  spare_seconds: Spare,
) {
  due = 1.1s * imported.count(is_in => not is_in) + 1s * spare_seconds
  var shots = Map.of_pairs([
    ("long", new_shot(1, 2400)),
    ("ball", Shot.new(2, details(range(0, 15), now + due))),
  ])

  for frame, is_in in imported {
    if is_in { render(edit shots["ball"], [frame], :final, none) }
  }

  var plan = Schedule.new(["a"]), elapsed = 0s
  for name, shot in shots { plan.track(name, shot) }
  while not shots["ball"].is_finished() {
    next = plan.start_next("a", now + elapsed, steady + elapsed) else panic("there's work")
    took = if next.job.quality is :rough { 100ms } else { 1s }
    elapsed += took
    expect elapsed <= due and shots[next.shot_name].add_picture(next.job, took)
    plan.track(next.shot_name, shots[next.shot_name])
    plan.release("a", :succeeded, steady + elapsed)
  }
}

test "only while it has a deadline and is untimed do a shot's gaps rank with another's preview" {
  is_due = each(true, false)
  var plan = Schedule.new(["a", "b", "c"])
  var ball = Shot.new(2, details(range(1, 9), if is_due { now + 9h } else { none }))
  render(edit ball, [1], :final, none)
  plan.track("ball", ball)
  plan.track("long", new_shot(1, 99))
  expect plan.next("a") == "ball v1 rough 9"
  expect plan.next("b") == if is_due { "ball v1 rough 5" } else { "long v1 rough 1" }
  render(edit ball, [9], :rough)
  plan.track("ball", ball)
  expect plan.next("c").starts_with("long")
}
