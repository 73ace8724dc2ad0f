import ./samples { job_for, new_shot, range, render }

const now = Moment.from_seconds(1_800_000_000)

fn changing(text: Str) -> Submission {
  Submission { scene_name: "walk.blend", started: now, changed: Changed.parse(text) }
}

test "a first submission has to give the frames, and a later one what changed" {
  bare = Submission { scene_name: "walk.blend", started: now }
  expect bare.first_version(1) fails :needs_frames
  var walk = new_shot(1, 9)
  expect bare.revise(edit walk) fails :needs_changed
}

test "all, none and ranges say what's discarded" {
  var walk = new_shot(1, 4)
  render(edit walk, [1, 2, 3, 4], :final)
  changing("none").revise(edit walk)
  expect walk.is_finished()
  changing("1,4-9").revise(edit walk)
  expect walk.pictures.keys().sorted() == [2, 3]
  changing("all").revise(edit walk)
  expect walk.pictures.is_empty() and walk.version == 4
}

test "a range that misses the shot is refused, and so is a cut that isn't listed" {
  var walk = new_shot(1, 9)
  expect changing("2,10-20").revise(edit walk) fails :outside_shot(_)
  expect Submission { ..changing("none"), frames: range(1, 5) }.revise(
    edit walk
  ) fails :unlisted_cut(6)
  expect walk.version == 1
  Submission { ..changing("10-20"), frames: range(1, 20) }.revise(edit walk)
}

test "`all` lets a shot be cut, or moved to other frames" {
  var walk = new_shot(1, 9)
  render(edit walk, [1, 5, 9], :final)
  frames = each(range(1, 5), range(5, 12), range(20, 30))
  Submission { ..changing("all"), frames }.revise(edit walk)
  expect walk.details.frames == frames and walk.pictures.is_empty()
}

test "`all` outdates an earlier picture of a frame that the shot gains, then or later" {
  var walk = new_shot(1, 3)
  early = job_for(walk, 5, :final)
  said = each("all", "none")
  Submission { ..changing(said), frames: range(1, each(3, 5)) }.revise(edit walk)
  Submission { ..changing("none"), frames: range(1, 5) }.revise(edit walk)
  expect walk.wants(early) == (said == "none")
}

type InShot = Int where 1 <= it <= 40

test "every range that's typed is discarded, however many there are" (
  one: InShot,
  others: List<(InShot, InShot)>,
) {
  var walk = new_shot(1, 40), typed = "{one}", changed = Set.of([one])
  for frame in 1..=40 { render(edit walk, [frame], :final) }
  for (start, length) in others {
    last = min(start + length % 3, 40)
    typed.add(",{start}-{last}")
    for frame in start..=last { changed.add(frame) }
  }

  changing(typed).revise(edit walk)
  for frame in 1..=40 { expect walk.pictures.has(frame) == not changed.has(frame) }
}

test "details stay as they were until they're given again" {
  first = Submission {
    scene_name: "a",
    started: now - 1h,
    frames: range(1, 9),
    frame_rate: 30,
    due: Due.parse("1h30m", now),
  }

  var walk = first.first_version(1)
  changing("1").revise(edit walk)
  expect walk.details == Details {
    scene_name: "walk.blend",
    frames: range(1, 9),
    frame_rate: 30,
    due: now + 90m,
    started: now,
  }

  Submission { ..changing("none"), due: Due.parse("none", now) }.revise(edit walk)
  expect walk.details.due is none
  Submission { ..changing("none"), frame_rate: 60 }.revise(edit walk)
  expect walk.details.frame_rate == 60
}

test "a deadline may be a time with its zone" {
  expect Due.parse("2027-01-15T09:00:00+01:00", now) == :at(now)
  expect Due.parse(each("", "friday", "5", "2027-01-15", "9000y"), now) is none
}
