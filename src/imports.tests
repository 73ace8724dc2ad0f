import file_details
import system { FakeDisk }

with Fs, Disk, FileInfo, FileControl = FakeDisk.new()

// Adds files of these names to the folder, and returns the frames of all its pictures.
fn frames_of(names: [Text]) -> List<Frame?> {
  io.make_folders("cloud")
  for name in names { io.save("cloud/{name}", "") }
  pictures_in(io.list("cloud")).map(found => found.frame)
}

test "a picture's frame is the digits that its name ends in" {
  name = each("0012.png", "ball_v2.12.png", "ball-12.png", "é12.png", "{"0".repeat(40)}12.png")
  expect frames_of([name]) == [12]
}

test "frames run from 0, and a number that's too high is still a picture" {
  expect frames_of(["000.png", "4294967295.png", "4294967296.png", "{"9".repeat(40)}.png"])
    == [0, 4_294_967_295, none, none]
}

test "other names, folders and links are ignored" {
  io.make_folders("cloud/0001.png")
  io.save("cloud/0001.png/0002.png", "picture")
  file_details.make_symlink("0001.png/0002.png", "cloud/0003.png")
  expect frames_of(["4.exr", "poster.png", ".png", "5a.png", "6.png.part", "7.PNG", "8"]).is_empty()
}

test "two pictures of one frame are refused, however they're written" {
  number = each("0", "4", "9".repeat(40))
  (one, other) = ("00{number}.png", "take.{number}.png")
  expect frames_of([one, "1.png", other]) fails Refusal.same_frame(one, other)
}

type Padding = Int where 0 <= it <= 30

test "any frame is read back, whatever comes before it" (
  frame: Frame,
  start: Text,
  width: Padding,
) {
  number = number_in("{start}_{frame.zero_pad(width)}.png") else panic("it's a picture")
  expect frames.parse_frame(number) == frame and number == "{frame}"
}

type Start = List<u8> where it.size <= 8

test "a name that begins with a dot changes nothing, whatever follows" (
  start: Start,
  frame: Frame,
) {
  hidden = ".{start.map(byte => "._a0"[Int(byte) % 4]).utf8_lossy()}{frame}.png"
  expect frames_of([hidden]).is_empty()
  expect frames_of(["a.{frame}.png"]) == [frame]
}
