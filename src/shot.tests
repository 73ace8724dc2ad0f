import ./samples { details, job_for, new_shot, range, render }

test "an edit discards only the frames in its ranges" {
  var walk = new_shot(1, 6)
  render(edit walk, [1, 2, 3, 4, 5, 6], :final)
  expect walk.is_finished()
  walk.revise(walk.details, [range(5, 5), range(2, 3)])
  expect walk.pictures.keys().sorted() == [1, 4, 6] and not walk.is_finished()
}

test "a render outlasts edits of other frames, but not one of its own" {
  var walk = new_shot(1, 6)
  (untouched, touched) = (job_for(walk, 1, :final), job_for(walk, 2, :final))
  walk.revise(walk.details, [range(2, 2)])
  walk.revise(walk.details, [range(3, 6)])
  expect walk.add_picture(untouched, 1s)
  expect not walk.add_picture(touched, 1s)
}

test "a rough picture that arrives late doesn't replace the final one" {
  var walk = new_shot(1, 1)
  render(edit walk, [1], :final)
  walk.revise(walk.details, [])
  expect not walk.add_picture(job_for(walk, 1, :rough), 1s)
  expect walk.is_finished()
}

test "a render of a removed shot isn't taken for its namesake's" {
  var walk = Shot.new(2, details(range(1, 1)))
  expect not walk.add_picture(job_for(new_shot(1, 1), 1, :final), 1s)
}

test "a shot can grow freely, but a cut has to be listed as a change" {
  var walk = new_shot(1, 3)
  render(edit walk, [1, 2, 3], :final)
  expect walk.revise(details(range(1, 1)), [range(2, 2)]) fails UnlistedCut { frame: 3 }
  walk.revise(details(range(1, 2)), [range(3, 3)])
  expect walk.is_finished()
  walk.revise(details(range(1, 3)), [])
  expect walk.pictures.keys().sorted() == [1, 2] and not walk.is_finished()
}

test "a long history is read back from its record, and still outdates an early render" {
  var walk = new_shot(1, 300)
  early = job_for(walk, 1, :final)
  for frame in 1..=300 {
    walk.revise(walk.details, [range(frame, frame)])
    if frame > 1 { render(edit walk, [frame], :final) }
  }

  walk.lose_pictures(Set.of([2]))
  var loaded = json.decode_saved<Shot>(json.encode(walk))
  expect loaded == walk and not loaded.add_picture(early, 1s)
}

type FewFrames = Int where 0 <= it <= 3
type Step = change(FewFrames, FewFrames) | start(FewFrames, Quality) | finish(u8)

// The model knows nothing of versions. Each frame has a drawing, which an edit redraws, and a
// render remembers the drawing that it began from.
test "matches a model of what each frame looks like" (steps: List<Step>) {
  var walk = new_shot(0, 3), drawings = [0; 4], best = Map<Frame, Quality>()
  var running = List<(Job, Int)>()
  for step in steps {
    match step {
      :change(a, b) => {
        walk.revise(walk.details, [range(min(a, b), max(a, b))])
        for frame in min(a, b)..=max(a, b) {
          drawings[frame] += 1
          best.swap_remove(frame)
        }
      }
      :start(frame, quality) => running.push((job_for(walk, frame, quality), drawings[frame]))
      :finish(which) => if not running.is_empty() {
        (job, drawing) = running.remove(Int(which) % running.size)
        _ = walk.add_picture(job, 1s)
        if drawing == drawings[job.frame] and best.get(job.frame) != :final {
          best[job.frame] = job.quality
        }
      }
    }

    for frame in 0..=3 { expect walk.pictures.get(frame)?.quality == best.get(frame) }
    expect walk.is_finished() == (best.count((_, quality) => quality is :final) == 4)
  }
}

test "a missing final comes back over a new rough, but not after an edit or another final" {
  var walk = new_shot(1, 4)
  render(edit walk, [1, 2, 3, 4], :final, none)
  walk.lose_pictures(Set.of([1, 2, 3, 4]))
  render(edit walk, [1], :rough, 2s)
  render(edit walk, [2], :final, 9s)
  walk.revise(walk.details, [range(3, 3)])
  walk = json.decode_saved<Shot>(json.encode(walk))
  walk.find_finals(Set.of([1, 2, 3]))
  expect walk.pictures.keys().sorted() == [1, 2] and walk.missing_finals.keys() == [4]
  expect walk.pictures[1] == Picture { quality: :final, version: 1, took: none, rough_took: 2s }
  expect walk.pictures[2].took == 9s
}
