import json
import ./samples { new_shot, range, render }
import ./shot { Quality }

test "nothing is known before the first picture, and nothing is left after the last" {
  var walk = new_shot(1, 2)
  expect estimate(walk) is none
  render(edit walk, [1, 2], :final)
  expect estimate(walk) == Estimate { work: 0s, longest: 0s }
}

test "a frame costs what its finished neighbors did, and not what distant ones did" {
  var walk = new_shot(1, 8)
  render(edit walk, [1, 2, 3, 4, 5, 6, 7, 8], :rough)
  render(edit walk, [1, 3], :final, 10s)
  render(edit walk, [6], :final, 100s)

  // Frame 2 lies between light frames, 4 and 5 between a light and a heavy one, and the rest after.
  expect estimate(walk) == Estimate { work: 10s + 55s * 2 + 100s * 2, longest: 100s }
}

test "before any final picture, the rough ones are scaled up" {
  var walk = new_shot(1, 3)
  render(edit walk, [1], :rough, 1s)
  render(edit walk, [3], :rough, 3s)
  expect estimate(walk) == Estimate { work: 2s + (10s + 20s + 30s), longest: 30s }
}

test "before any rough picture, the final ones are scaled down" {
  var walk = new_shot(1, 3)
  render(edit walk, [1], :final, 50s)
  expect estimate(walk) == Estimate { work: (5s + 50s) * 2, longest: 50s }
}

test "after an edit of every frame, the latest times serve until there are new ones" {
  var walk = new_shot(1, 4)
  render(edit walk, [1], :rough, 2s)
  render(edit walk, [1], :final, 60s)
  walk.revise(walk.details, [range(1, 4)])
  expect estimate(walk)?.work == 62s * 4
  render(edit walk, [2], :final, 5s)
  expect estimate(walk)?.work == 7s * 3
}

test "after an edit of every frame, new roughs are scaled as the last final was" {
  var walk = new_shot(1, 2)
  render(edit walk, [1, 2], :rough, 2s)
  render(edit walk, [2], :final, 60s)
  render(edit walk, [1], :final, 6s)
  walk.revise(walk.details, [range(1, 2)])
  render(edit walk, [1, 2], :rough, 5s)
  expect estimate(walk)?.work == 15s * 2
}

test "a final whose rough took no time is taken as it is" {
  var walk = new_shot(1, 3)
  render(edit walk, [1, 2], :rough, 0s)
  render(edit walk, [3], :rough, 1s)
  render(edit walk, [1], :final, 7s)
  expect estimate(walk)?.work == 7s * 2
}

test "a huge ratio gives a huge estimate" {
  var walk = new_shot(1, 2)
  render(edit walk, [1], :rough, 1us)
  render(edit walk, [2], :rough, 9h)
  render(edit walk, [1], :final, 9h)
  expect estimate(walk) is some(total) and total.work > forever
}

test "an imported final is passed over as a neighbor, and its rough time stays known" {
  var walk = new_shot(1, 5)
  render(edit walk, [1], :rough, 1s)
  render(edit walk, [3], :rough, 7s)
  render(edit walk, [1], :final, 5s)
  render(edit walk, [3, 5], :final, none)
  expect estimate(walk) == Estimate { work: (4s + 20s) + (7s + 35s), longest: 35s }
}

test "imported finals leave a shot untimed, until it's finished" {
  var walk = new_shot(1, 2)
  render(edit walk, [1], :final, none)
  expect estimate(walk) is none
  render(edit walk, [2], :final, none)
  expect estimate(walk) == Estimate { work: 0s, longest: 0s }
}

type InShot = Int where 0 <= it <= 11

test "if all renders cost the same, the estimate is exact" (done: List<(InShot, Quality)>) {
  var walk = new_shot(0, 12)
  render(edit walk, [12], :rough, 3s)
  render(edit walk, [12], :final, 50s)
  for (frame, quality) in done {
    if walk.lacks(frame, quality) {
      render(edit walk, [frame], quality, if quality is :rough { 3s } else { 50s })
    }
  }

  var left = 0s
  for frame in 0..=12 {
    if walk.lacks(frame, :rough) { left += 3s }
    if walk.lacks(frame, :final) { left += 50s }
  }

  expect estimate(walk)?.work == left
}

type Weight = Int where 1 <= it <= 1000
type Factor = Int where 1 <= it <= 50

test "however uneven the frames, the roughs and any one final show just what's left" (
  weights: [Weight; 12],
  factor: Factor,
  first: InShot,
  others: List<InShot>,
) {
  var walk = new_shot(0, 11), left = 0s
  finished = Set.of([first] + others)
  for frame in 0..=11 {
    rough = 1s * weights[frame]
    render(edit walk, [frame], :rough, rough)
    if finished.has(frame) {
      render(edit walk, [frame], :final, rough * factor)
    } else {
      left += rough * factor
    }
  }

  expect estimate(walk)?.work == left
}

// The rules of estimating, a frame at a time and in seconds.
type Model {
  roughs: Map<Int, F64> = Map(),
  finals: Map<Int, F64> = Map(),
  imported: Set<Int> = Set(),
  latest_rough: F64? = none,
  latest_final: F64? = none,
  latest_ratio: F64? = none,
}

// The frame's own value, or else the mean of the nearest on each side.
fn around(known: Map<Int, F64>, frame: Int) -> F64? {
  before = known.keys().filter(other => other <= frame).max()
  after = known.keys().filter(other => other >= frame).min()
  (known[try (before else after)] + known[try (after else before)]) / 2.0
}

// What the frame's rough render and its final one would cost.
fn Model.costs(self, frame: Int) -> (F64, F64)? {
  rough = around(@roughs, frame) else {
    final = try (around(@finals, frame) else @latest_final else @latest_rough.map(t => t * 10.0))
    return (@latest_rough else (final / 10.0), final)
  }

  var ratios = Map<Int, F64>()
  for other, took in @finals { ratios[other] = took / (try around(@roughs, other)) }
  (rough, rough * (around(ratios, frame) else @latest_ratio else 10.0))
}

fn Model.renders_left(self) -> List<F64>? {
  var left = List<F64>()
  for frame in 0..=11 {
    if @finals.has(frame) or @imported.has(frame) { continue }
    (rough, final) = try @costs(frame)
    left.push(final)
    if not @roughs.has(frame) { left.push(rough) }
  }

  left
}

fn Model.discard(edit self, frame: Int) {
  @roughs.swap_remove(frame)
  @finals.swap_remove(frame)
  @imported.swap_remove(frame)
}

type Step =
  | rough(InShot, Weight)
  | final(InShot, Weight)
  | import_finals(InShot, InShot)
  | change(InShot, InShot)
  | lose(InShot)

test "matches a model of what each render costs, even from a saved record" (steps: List<Step>) {
  var walk = new_shot(0, 11), model = Model {}
  for step in steps {
    match step {
      :rough(frame, seconds) => if walk.lacks(frame, :rough) {
        render(edit walk, [frame], :rough, 1s * seconds)
        model.roughs[frame] = F64(seconds)
        model.latest_rough = F64(seconds)
      }
      :final(frame, seconds) => if walk.lacks(frame, :final) {
        render(edit walk, [frame], :final, 1s * seconds)
        model.finals[frame] = F64(seconds)
        model.latest_final = F64(seconds)
        model.latest_ratio = around(model.roughs, frame).map(rough => F64(seconds) / rough)
      }
      :import_finals(a, b) => for frame in min(a, b)..=max(a, b) {
        if walk.lacks(frame, :final) {
          render(edit walk, [frame], :final, none)
          model.imported.add(frame)
        }
      }
      :change(a, b) => {
        walk.revise(walk.details, [range(min(a, b), max(a, b))])
        for frame in min(a, b)..=max(a, b) { model.discard(frame) }
      }
      :lose(frame) => {
        walk.lose_pictures(Set.of([frame]))
        model.discard(frame)
      }
    }

    walk = json.decode_saved<Shot>(json.encode(walk))
    found = estimate(walk)
    expect (found is none) == (model.renders_left() is none)
    if found is some(total) and model.renders_left() is some(left) {
      // Each render's cost is rounded to a microsecond.
      expect (total.work.float_seconds() - left.sum()).abs() < 0.000_024
      expect (total.longest.float_seconds() - (left.max() else 0.0)).abs() < 0.000_002
    }
  }
}
