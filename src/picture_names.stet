// How the pictures in a shot's rough/ and final/ are named.
import ./frames { Frame }

// Final pictures are a plain numbered sequence, which other programs can import.
pub fn picture_name(frame: Frame) -> Text { "{frame.zero_pad(4)}.png" }

// Returns none for a file that isn't named as a picture is.
pub fn frame_of(file_name: Str) -> Frame? {
  frame = try Frame.of(try file_name.strip_suffix(".png")?.parse_digits(10))
  if picture_name(frame) == file_name { frame } else { none }
}
