import ./samples { new_shot, range, render }

test "nothing is known before the first picture, and nothing is left after the last" {
  var walk = new_shot(1, 2)
  expect estimate(walk) is none
  render(edit walk, [1, 2], :final)
  expect estimate(walk) == Estimate { work: 0s, longest: 0s }
}

test "a frame costs what its finished neighbors did, and not what distant ones did" {
  var walk = new_shot(1, 8)
  render(edit walk, [1, 2, 3, 4, 5, 6, 7, 8], :rough)
  render(edit walk, [1, 3], :final, 10s)
  render(edit walk, [6], :final, 100s)

  // Frame 2 lies between light frames, 4 and 5 between a light and a heavy one, and the rest after.
  expect estimate(walk) == Estimate { work: 10s + 55s * 2 + 100s * 2, longest: 100s }
}

test "before any final picture, the rough ones are scaled up" {
  var walk = new_shot(1, 3)
  render(edit walk, [1], :rough, 1s)
  render(edit walk, [3], :rough, 3s)
  expect estimate(walk) == Estimate { work: 2s + (10s + 20s + 30s), longest: 30s }
}

test "before any rough picture, the final ones are scaled down" {
  var walk = new_shot(1, 3)
  render(edit walk, [1], :final, 50s)
  expect estimate(walk) == Estimate { work: (5s + 50s) * 2, longest: 50s }
}

test "after an edit of every frame, the latest times serve until there are new ones" {
  var walk = new_shot(1, 4)
  render(edit walk, [1], :rough, 2s)
  render(edit walk, [1], :final, 60s)
  walk.revise(walk.details, [range(1, 4)])
  expect estimate(walk)?.work == 62s * 4
  render(edit walk, [2], :final, 5s)
  expect estimate(walk)?.work == 7s * 3
}

type InShot = Int where 0 <= it <= 11

test "if all renders cost the same, the estimate is exact" (done: List<(InShot, Quality)>) {
  var walk = new_shot(0, 12)
  render(edit walk, [12], :rough, 3s)
  render(edit walk, [12], :final, 50s)
  for (frame, quality) in done {
    if walk.lacks(frame, quality) {
      render(edit walk, [frame], quality, if quality is :rough { 3s } else { 50s })
    }
  }

  var left = 0s
  for frame in 0..=12 {
    if walk.lacks(frame, :rough) { left += 3s }
    if walk.lacks(frame, :final) { left += 50s }
  }

  expect estimate(walk)?.work == left
}
