import ./samples { new_shot, range, render }

// Renders all that's left, a task at a time, and returns the frames of each pass in order.
fn order_of(edit target: Shot) -> Text {
  var order = List<Text>(), current: Pass? = none
  while next_task(target, Set()) is some(task) {
    pass = task.pass(target)
    if current != pass { order.push("{pass.name}:") }
    current = pass
    order.push("{task.frame}")
    render(edit target, [task.frame], task.quality)
  }

  order.join(" ")
}

test "widely spaced rough frames come first, then the gaps, and then final frames" {
  var walk = new_shot(100, 117)
  fill = "104 112 102 106 110 114 101 103 105 107 109 111 113 115 117"
  expect order_of(edit walk) == "sparse: 100 116 108 fill: {fill} final: 100 116 108 {fill}"
  expect walk.is_finished()
}

test "an edit's frames go through the same passes" {
  var walk = new_shot(0, 40)
  _ = order_of(edit walk)
  walk.revise(walk.details, [range(14, 17)])
  expect order_of(edit walk) == "sparse: 16 fill: 14 15 17 final: 16 14 15 17"
}

test "a task that's taken isn't given out again" {
  walk = new_shot(7, 7)
  (rough, final) = (Task { frame: 7, quality: :rough }, Task { frame: 7, quality: :final })
  expect next_task(walk, Set.of([rough])) == final
  expect next_task(walk, Set.of([rough, final])) is none
}

test "the longest shot is spread out at once" {
  var walk = new_shot(0, 4294967295)
  render(edit walk, [0], :rough)
  expect next_task(walk, Set())?.frame == 1 << 31
}
