import ./samples { details, new_shot, range, render }
import ./shot { Details }

test "each picture is held until the next one" {
  var walk = new_shot(1, 50)
  render(edit walk, [41, 3, 4], :rough)
  render(edit walk, [4], :final)
  expect text(walk) == """
    ffconcat version 1.0
    file rough/0003.png
    duration 0.120000
    file final/0004.png
    duration 1.480000
    file rough/0041.png
    duration 0.360000
    file rough/0041.png
    duration 0.040000

    """
}

test "a shot with no pictures has an empty list" {
  expect text(new_shot(1, 50)) == "ffconcat version 1.0\n"
}

type InShot = Int where 10 <= it <= 57

test "two seconds of frames play for two seconds, whichever are there" (
  some_frame: InShot,
  others: List<InShot>,
) {
  var walk = Shot.new(1, Details { ..details(range(10, 57)), frame_rate: 24 })
  for frame in Set.of(others + [some_frame]) { render(edit walk, [frame], :rough) }
  durations =
    text(walk).lines().filter_map(line => line.strip_prefix("duration ")?.replace(".", ""))
  expect durations.sum(micros => micros.to_int() else panic("not a number")) == 2_000_000
}

test "the shot's frame rate sets how long each frame lasts" {
  (frame_rate, seconds) = each((1, "1.000000"), (60, "0.016666"), (1_000_000, "0.000001"))
  var walk = Shot.new(1, Details { ..details(range(7, 7)), frame_rate })
  render(edit walk, [7], :final)
  expect text(walk) == "ffconcat version 1.0\nfile final/0007.png\nduration {seconds}\n"
}
