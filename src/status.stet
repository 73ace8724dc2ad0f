// The table of shots and the list of computers that `roughly status` prints.
import unicode
import ./computers { Capacity, Computer, capacity_of }
import ./costs
import ./deadlines { Load }
import ./schedule
import ./shot { Shot }

const strip_width = 24

pub fn table_of(shots: Map<Text, Shot>, capacity: Capacity, now: Moment) -> Text {
  // Each shot has a row, whose last cell says "finished" exactly when it is.
  claim before unicode.format_table(rows, _) {
    rows.size == shots.size + 1 and every at, entry in shots.entry_list() {
      (rows[at + 1].last() == "finished") == entry.value.is_finished()
    }
  }

  loads = shots.filter_map((_, shot) => schedule.load_of(shot))
  var rows: List<List<Text>> = [["SHOT", "FRAMES", "FINAL", "ROUGH", "WORK LEFT", "DUE", "STATE"]]
  for name, shot in shots {
    finals = shot.pictures.count((_, picture) => picture.quality is :final)
    rows.push([
      "{name} v{shot.version}",
      strip(shot),
      "{finals}/{shot.details.frames.size()}",
      "{shot.pictures.size - finals}",
      if costs.estimate(shot) is some(estimate) { brief(estimate.work) } else { "unknown" },
      if shot.details.due is some(due) { relative(due, now) } else { "-" },
      state(shot, loads, capacity, now),
    ])
  }

  unicode.format_table(rows, [:left, :left, :right, :right, :right, :right, :left])
}

fn state(shot: Shot, loads: [Load], capacity: Capacity, now: Moment) -> Text {
  // This is the only place where status declares a shot finished.
  claim (result == "finished") == shot.is_finished()

  if shot.is_finished() { return "finished" }
  if shot.details.due is some(due) and due < now { return "late" }
  if deadlines.is_at_risk(shot.details.due, loads, capacity, now) {
    "at risk"
  } else {
    "unfinished"
  }
}

pub fn list_of(computers: [Computer], shots: Map<Text, Shot>) -> Text {
  var lines = computers.sorted_by(one => one.name[..]).map(one => "{one}")
  if shots.any((_, shot) => not shot.is_finished()) {
    time = if time_left(shots, computers) is some(left) { brief(left) } else { "unknown time" }
    lines.push("all done in {time}")
  }

  lines.join("\n")
}

// Returns none if an unfinished shot is untimed, or no computer is counted on.
fn time_left(shots: Map<Text, Shot>, computers: [Computer]) -> Duration? {
  capacity = try capacity_of(computers)
  var work = 0s, longest = 0s
  for _, shot in shots {
    if shot.is_finished() { continue }
    estimate = try costs.estimate(shot)
    work += estimate.work
    longest = max(longest, estimate.longest)
  }

  max(capacity.time_together(work), capacity.time_alone(longest))
}

// The shot from left to right. A mark is # if all of its frames are final, + if they all have
// pictures, : if only some do, and . if none does.
fn strip(shot: Shot) -> Text {
  frames = shot.details.frames
  width = min(frames.size(), strip_width)
  var pictured = List.filled(width, 0), final = List.filled(width, 0), marks = ""
  for frame, picture in shot.pictures {
    cell = (frame - frames.first) * width / frames.size()
    pictured[cell] += 1
    if picture.quality is :final { final[cell] += 1 }
  }

  for cell in 0..width {
    size = ((cell + 1) * frames.size()).ceil_div(width) - (cell * frames.size()).ceil_div(width)
    marks.push(mark(final[cell] == size, pictured[cell] == size, pictured[cell] > 0))
  }

  marks
}

table mark(all_final: Bool, all_pictured: Bool, any_pictured: Bool) -> u8 {
  true  | _     | _     => '#'
  false | true  | _     => '+'
  false | false | true  => ':'
  false | false | false => '.'
}

fn relative(due: Moment, now: Moment) -> Text {
  if due < now { "{brief(now - due)} ago" } else { "in {brief(due - now)}" }
}

// Two units at most, as in 3h05m.
fn brief(length: Duration) -> Text {
  seconds = length.round_up(1s).seconds()
  (minutes, hours) = (seconds / 60, seconds / 3600)
  if minutes == 0 { return "{seconds}s" }
  if hours == 0 { return "{minutes}m{(seconds % 60).zero_pad(2)}s" }
  if hours < 48 { "{hours}h{(minutes % 60).zero_pad(2)}m" } else { "{hours / 24}d{hours % 24}h" }
}
