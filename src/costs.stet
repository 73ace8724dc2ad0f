// Estimates what a shot's remaining renders will cost, from the finished ones beside them.
import ./shot { Shot }
import ./timings { Ratio, Sample, time_of_frame }

// How many rough renders a final one is taken to cost, where nothing better is known.
const assumed_ratio = 10

// `work` is the time that one computer at speed 100 would need, and `longest` is its slowest
// render.
pub data Estimate { work: Duration = 0s, longest: Duration = 0s }

// What each of a frame's two renders would cost.
data Costs { rough: Duration, final: Duration }

// Returns none if the shot is unfinished, and none of its renders has been timed yet.
pub fn estimate(shot: Shot) -> Estimate? {
  claim if shot.is_finished() { result is not none }

  roughs = shot.rough_times()
  finals = shot.final_times()
  if roughs.is_empty() {
    // Imported finals can finish a shot that has no times at all.
    return from_finals(shot, finals) else if shot.is_finished() { Estimate {} } else { none }
  }

  ratios = finals.map(sample => Sample {
    frame: sample.frame,
    value: Ratio { final: sample.value, rough: time_of_frame(roughs, sample.frame) },
  })

  add_up(shot, frame => {
    rough = time_of_frame(roughs, frame)
    final = if ratios.is_empty() {
      shot.latest_ratio?.scale(rough) else (rough * assumed_ratio)
    } else {
      timings.mean_at(ratios, frame, ratio => ratio.scale(rough))
    }

    Costs { rough, final }
  })
}

// For a shot in which no frame's rough time is known. If an edit has left no picture of a quality,
// its latest time stands for the whole shot.
fn from_finals(shot: Shot, take finals: List<Sample<Duration>>) -> Estimate? {
  rough = shot.latest_times.get(:rough)
  if finals.is_empty() {
    latest = try (shot.latest_times.get(:final) else rough.map(took => took * assumed_ratio))
    finals.push(Sample { frame: shot.details.frames.first, value: latest })
  }

  add_up(shot, frame => {
    final = time_of_frame(finals, frame)
    Costs { rough: rough else (final / assumed_ratio), final }
  })
}

// All the frames of a gap have the same neighbors, so they're counted together.
fn add_up(shot: Shot, costs_at: fn(Int) -> Costs) -> Estimate {
  var total = Estimate {}, gap_start: Int = shot.details.frames.first
  for frame in shot.pictures.keys().sorted() {
    total.add_gap(gap_start, frame, costs_at)
    if shot.lacks(frame, :final) { total.add(1, costs_at(frame).final) }
    gap_start = frame + 1
  }

  total.add_gap(gap_start, shot.details.frames.last + 1, costs_at)
  total
}

// Adds the frames from `start` up to `end`, which have no picture and so need both renders.
fn Estimate.add_gap(edit self, start: Int, end: Int, costs_at: fn(Int) -> Costs) {
  if start == end { return }
  costs = costs_at(start)
  @add(end - start, costs.final)
  @add(end - start, costs.rough)
}

fn Estimate.add(edit self, count: Int, cost: Duration) {
  @work += cost * count
  @longest = max(@longest, cost)
}
