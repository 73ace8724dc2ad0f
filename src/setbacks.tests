import ./samples { details, new_shot, range, render }

test "the rest doubles with each failure in a row, up to a minute" {
  walk = new_shot(1, 1)
  task = Task { frame: 1, quality: :rough }
  var setbacks = Setbacks.new(), steady = Clock.monotonic()
  for rest in [1s, 2s, 4s, 8s, 16s, 32s, 1m, 1m] {
    setbacks.note_failure(task, 0s, steady)
    steady += rest
    expect setbacks.next_task(walk, Set(), steady - 1ms) is none
    expect setbacks.next_task(walk, Set(), steady) is not none
  }

  setbacks.note_success()
  setbacks.note_failure(task, 0s, steady)
  expect setbacks.next_task(walk, Set(), steady + 1s) is not none
}

test "a failed task isn't retried if it's under way, or its frame has been cut" {
  var walk = new_shot(1, 2), setbacks = Setbacks.new(), steady = Clock.monotonic()
  render(edit walk, [1], :final)
  render(edit walk, [2], :rough)
  task = Task { frame: 2, quality: :final }
  setbacks.note_failure(task, 0s, steady)
  expect setbacks.next_task(walk, Set(), steady + 1m) == task
  expect setbacks.next_task(walk, Set.of([task]), steady + 1m) is none
  walk.revise(details(range(1, 1)), [range(2, 2)])
  expect setbacks.next_task(walk, Set(), steady + 1m) is none
}

test "failed tasks wait for all the others, and then take turns" {
  var walk = new_shot(1, 3)
  var setbacks = Setbacks.new()
  var steady = Clock.monotonic()
  var tried = List<Int>()
  render(edit walk, [1, 2, 3], :rough)
  for _ in 0..7 {
    task = setbacks.next_task(walk, Set(), steady) else panic("there's work left")
    tried.push(task.frame)
    if task.frame == 2 {
      render(edit walk, [2], :final)
    } else {
      setbacks.note_failure(task, 0s, steady)
    }

    steady += 1m
  }

  expect tried == [1, 3, 2, 1, 3, 1, 3]
}
