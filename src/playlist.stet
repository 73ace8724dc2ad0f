// The playable list of a shot's best pictures, in FFmpeg's concat format.
import ./frames { Frame, Range }
import ./picture_names { picture_name }
import ./shot { FrameRate, Quality, Shot }

// The picture of `frame`, which stays on the screen for all of `span`.
data Clip { frame: Frame, quality: Quality, span: Range }

// A clip, and how long it lasts in microseconds.
data Entry { clip: Clip, micros: Int }

// Holds each picture until the next one, so that a sparse preview plays at the shot's real speed.
// The first picture also stands in for the frames before it.
fn clips(shot: Shot) -> List<Clip> {
  // Each frame that has a picture shows that one, and nothing else is shown.
  claim every frame, _ in shot.pictures {
    any clip in result { clip.frame == frame }
  }

  claim every clip in result {
    clip.span.has(clip.frame) and shot.pictures.get(clip.frame)?.quality == clip.quality
  }

  // The clips cover the shot from end to end, with no gap or overlap.
  claim if result.first() is some(clip) { clip.span.first == shot.details.frames.first }
  claim if result.last() is some(clip) { clip.span.last == shot.details.frames.last }
  claim every i in 1..result.size { result[i].span.first == result[i - 1].span.last + 1 }

  shown = shot.pictures.keys().sorted()
  List.filled_by(shown.size, i => {
    frame = shown[i]
    first = if i == 0 { shot.details.frames.first } else { frame }
    last = if i + 1 < shown.size { shown[i + 1] - 1 } else { shot.details.frames.last }
    Clip { frame, quality: shot.pictures[frame].quality, span: Range { first, last } }
  })
}

// Players may ignore the last entry's duration, so the last frame gets a clip of its own.
fn with_last_frame_apart(take all: List<Clip>) -> List<Clip> {
  clip = all.pop() else return all
  Range { first, last } = clip.span
  if first < last {
    all.push(Clip { ..clip, span: Range { first, last: last - 1 } })
  }

  all.push(Clip { ..clip, span: Range { first: last, last } })
  all
}

// Whether `micros` is how long the frames before `end` take to play, rounded down.
spec fn is_time_until(shot: Shot, end: Int, micros: Int) -> Bool {
  rate = shot.details.frame_rate
  micros * rate <= (end - shot.details.frames.first) * 1_000_000 < (micros + 1) * rate
}

fn entries(shot: Shot) -> List<Entry> {
  // Each frame that has a picture shows that one, and nothing else is shown.
  claim every frame, _ in shot.pictures {
    any entry in result { entry.clip.frame == frame and entry.clip.span.has(frame) }
  }

  claim every entry in result {
    shot.pictures.get(entry.clip.frame)?.quality == entry.clip.quality
  }

  // The entries cover the shot from end to end, with no gap or overlap.
  claim if result.first() is some(entry) { entry.clip.span.first == shot.details.frames.first }
  claim if result.last() is some(entry) { entry.clip.span.last == shot.details.frames.last }
  claim every i in 1..result.size {
    result[i].clip.span.first == result[i - 1].clip.span.last + 1
  }

  // Played one after another, each ends when its last frame does at the shot's frame rate.
  claim every at, entry in result {
    is_time_until(shot, entry.clip.span.last + 1, result[..at + 1].sum(played => played.micros))
  }

  // Each end is rounded by itself, so that rounding errors don't add up along the shot.
  var timed = List<Entry>(), elapsed = 0
  spaced = with_last_frame_apart(clips(shot))
  for at, clip in spaced {
    invariant timed.size == at and elapsed == timed.sum(played => played.micros)
    invariant every i, entry in timed {
      entry.clip == spaced[i]
        and is_time_until(
          shot,
          entry.clip.span.last + 1,
          timed[..i + 1].sum(played => played.micros),
        )
    }

    end = play_micros(clip.span.last + 1 - shot.details.frames.first, shot.details.frame_rate)
    timed.push(Entry { clip, micros: end - elapsed })
    elapsed = end
  }

  timed
}

fn play_micros(frame_count: Int, rate: FrameRate) -> Int { frame_count * 1_000_000 / rate }

// An entry as FFmpeg's format has it, with the duration in seconds.
spec fn written(entry: Entry) -> [u8] {
  folder = if entry.clip.quality is :final { "final" } else { "rough" }
  "file "
    + folder
    + "/"
    + zero_padded(entry.clip.frame, 4)
    + ".png\nduration "
    + signed_decimal(entry.micros / 1_000_000)
    + "."
    + zero_padded(entry.micros % 1_000_000, 6)
    + "\n"
}

// The paths in it are relative to the shot's folder.
pub fn text(shot: Shot) -> Text {
  claim result == "ffconcat version 1.0\n" + entries(shot).flat_map(entry => written(entry))

  var list = "ffconcat version 1.0\n"
  for entry in entries(shot) {
    seconds = "{entry.micros / 1_000_000}.{(entry.micros % 1_000_000).zero_pad(6)}"
    list.add(
      "file {entry.clip.quality.name}/{picture_name(entry.clip.frame)}\nduration {seconds}\n"
    )
  }

  list
}
