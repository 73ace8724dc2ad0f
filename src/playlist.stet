// The playable list of a shot's best pictures, in FFmpeg's concat format.
import ./frames { Frame, Range }
import ./shot { FrameRate, Quality, Shot }

// The picture of `frame`, which stays on the screen for all of `span`.
data Clip { frame: Frame, quality: Quality, span: Range }

// Final pictures are a plain numbered sequence, which other programs can import.
pub fn picture_name(frame: Frame) -> Text { "{frame.zero_pad(4)}.png" }

// Returns none for a file that isn't named as a picture is.
pub fn frame_of(file_name: Str) -> Frame? {
  frame = try Frame.of(try file_name.strip_suffix(".png")?.parse_digits(10))
  if picture_name(frame) == file_name { frame } else { none }
}

// Holds each picture until the next one, so that a sparse preview plays at the shot's real speed.
// The first picture also stands in for the frames before it.
fn clips(of: Shot) -> List<Clip> {
  // Each frame that has a picture shows that one, and nothing else is shown.
  claim every frame, _ in of.pictures {
    any clip in result { clip.frame == frame }
  }

  claim every clip in result {
    clip.span.has(clip.frame) and of.pictures.get(clip.frame)?.quality == clip.quality
  }

  // The clips cover the shot from end to end, with no gap or overlap.
  claim if result.first() is some(clip) { clip.span.first == of.details.frames.first }
  claim if result.last() is some(clip) { clip.span.last == of.details.frames.last }
  claim every i in 1..result.size { result[i].span.first == result[i - 1].span.last + 1 }

  shown = of.pictures.keys().sorted()
  List.filled_by(shown.size, i => {
    frame = shown[i]
    first = if i == 0 { of.details.frames.first } else { frame }
    last = if i + 1 < shown.size { shown[i + 1] - 1 } else { of.details.frames.last }
    Clip { frame, quality: of.pictures[frame].quality, span: Range { first, last } }
  })
}

// The paths in it are relative to the shot's folder.
pub fn text(of: Shot) -> Text {
  var list = "ffconcat version 1.0\n"
  for clip in clips(of) {
    // Players may ignore the last entry's duration, so the last frame gets an entry of its own.
    if clip.span.last == of.details.frames.last and clip.span.size() > 1 {
      list.add(entry(of, clip, Range { first: clip.span.first, last: clip.span.last - 1 }))
      list.add(entry(of, clip, Range { first: clip.span.last, last: clip.span.last }))
    } else {
      list.add(entry(of, clip, clip.span))
    }
  }

  list
}

fn entry(of: Shot, clip: Clip, span: Range) -> Text {
  start = span.first - of.details.frames.first
  rate = of.details.frame_rate

  // Each end is rounded by itself, so that rounding errors don't add up along the shot.
  micros = play_micros(start + span.size(), rate) - play_micros(start, rate)
  seconds = "{micros / 1_000_000}.{(micros % 1_000_000).zero_pad(6)}"
  "file {clip.quality.name}/{picture_name(clip.frame)}\nduration {seconds}\n"
}

fn play_micros(frame_count: Int, rate: FrameRate) -> Int { frame_count * 1_000_000 / rate }
