import ./samples { new_shot, range, render }

const now = Moment.from_seconds(1_800_000_000)

fn changing(text: Str) -> Submission {
  Submission { scene_name: "walk.blend", changed: Changed.parse(text) }
}

test "a first submission has to give the frames, and a later one what changed" {
  bare = Submission { scene_name: "walk.blend" }
  expect bare.first_version(1) fails :needs_frames
  var walk = new_shot(1, 9)
  expect bare.revise(edit walk) fails :needs_changed
}

test "all, none and ranges say what's discarded" {
  var walk = new_shot(1, 4)
  render(edit walk, [1, 2, 3, 4], :final)
  changing("none").revise(edit walk)
  expect walk.is_finished()
  changing("1,4-9").revise(edit walk)
  expect walk.pictures.keys().sorted() == [2, 3]
  changing("all").revise(edit walk)
  expect walk.pictures.is_empty() and walk.version == 4
}

test "a range that misses the shot is refused, and so is a cut that isn't listed" {
  var walk = new_shot(1, 9)
  expect changing("2,10-20").revise(edit walk) fails :outside_shot(_)
  expect Submission { ..changing("none"), frames: range(1, 5) }.revise(
    edit walk
  ) fails :unlisted_cut(6)
  expect walk.version == 1
  Submission { ..changing("10-20"), frames: range(1, 20) }.revise(edit walk)
}

test "details stay as they were until they're given again" {
  first = Submission {
    scene_name: "a",
    frames: range(1, 9),
    frame_rate: 30,
    due: Due.parse("1h30m", now),
  }

  var walk = first.first_version(1)
  changing("1").revise(edit walk)
  expect walk.details
    == Details { scene_name: "walk.blend", frames: range(1, 9), frame_rate: 30, due: now + 90m }
  Submission { ..changing("none"), due: Due.parse("none", now) }.revise(edit walk)
  expect walk.details.due is none
}

test "a deadline may be a time with its zone" {
  expect Due.parse("2027-01-15T09:00:00+01:00", now) == :at(now)
  expect Due.parse(each("", "friday", "5", "2027-01-15", "9000y"), now) is none
}
