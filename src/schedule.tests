import ./samples { details, new_shot, range, render }

const now = Moment.from_seconds(1_800_000_000)

fn Schedule.next(edit self, computer: Str, after: Duration = 0s) -> Text {
  started = @start_next(computer, now + after) else return "nothing"
  "{started.shot_name} v{started.job.version} {started.job.quality.name} {started.job.frame}"
}

test "each computer gets one render at a time, and no two get the same" {
  var plan = Schedule.new(["a", "b", "c"])
  plan.track("walk", new_shot(1, 1))
  expect plan.next("a") == "walk v1 rough 1" and plan.next("a") == "nothing"
  expect plan.next("b") == "walk v1 final 1" and plan.next("c") == "nothing"
}

test "an outdated render keeps its computer until it stops, but its frame is given out at once" {
  var plan = Schedule.new(["a", "b", "c"]), walk = new_shot(0, 8)
  plan.track("walk", walk)
  expect plan.next("a") == "walk v1 rough 0" and plan.next("b") == "walk v1 rough 8"
  walk.revise(walk.details, [range(7, 8)])
  plan.track("walk", walk)
  expect plan.is_wanted(plan.running["a"]) and not plan.is_wanted(plan.running["b"])
  expect plan.next("b") == "nothing" and plan.next("c") == "walk v2 rough 8"
  plan.release("b")
  expect plan.next("b") == "walk v2 rough 4"
}

test "a render isn't wanted once its shot is gone" {
  var plan = Schedule.new(["a"])
  plan.track("walk", new_shot(1, 1))
  _ = plan.next("a")
  plan.forget("walk")
  expect not plan.is_wanted(plan.running["a"])
}

test "a shot waits for another's preview, until its deadline comes close" {
  var plan = Schedule.new(["a", "b"]), promised = Shot.new(2, details(range(1, 3), now + 2h))
  render(edit promised, [1, 2, 3], :rough)
  render(edit promised, [1], :final, 20m)
  plan.track("walk", new_shot(1, 99))
  plan.track("promised", promised)
  expect plan.next("a", after: 69m) == "walk v1 rough 1"
  expect plan.next("b", after: 70m) == "promised v1 final 3"
}
