// Estimates what a shot's remaining renders will cost, from the finished ones beside them.
import ./frames { Frame }
import ./shot { Quality, Shot }

// How many rough renders a final one is taken to cost, until the shot has had one.
const assumed_ratio = 10

// `work` is the time that one computer would need, and `longest` is the slowest single render.
pub data Estimate { work: Duration = 0s, longest: Duration = 0s }

data Sample { frame: Frame, took: Duration }

// Returns none if none of the shot's renders has been timed yet.
pub fn estimate(of: Shot) -> Estimate? {
  pictured = of.pictures.keys().sorted()
  rough = samples(of, pictured, :rough)
  var final = samples(of, pictured, :final)
  if final.is_empty() {
    final = rough.map(sample => Sample { ..sample, took: sample.took * assumed_ratio })
  }

  if final.is_empty() { return none }

  // All the frames of a gap have the same neighbors, so they're counted together.
  var total = Estimate {}, gap_start: Int = of.details.frames.first
  for frame in pictured {
    total.add_gap(gap_start, frame, rough, final)
    if of.lacks(frame, :final) { total.add(1, cost_at(final, frame)) }
    gap_start = frame + 1
  }

  total.add_gap(gap_start, of.details.frames.last + 1, rough, final)
  total
}

// The times of the pictures of one quality, in order of frame. If an edit has left none, the latest
// time stands for the whole shot.
fn samples(of: Shot, pictured: [Frame], quality: Quality) -> List<Sample> {
  timed = pictured
    .filter(frame => of.pictures[frame].quality == quality)
    .map(frame => Sample { frame, took: of.pictures[frame].took })
  if timed.is_empty() and of.latest_times.get(quality) is some(took) {
    return [Sample { frame: of.details.frames.first, took }]
  }

  timed
}

// The mean of the nearest sample on each side, or just the one if there's only one side.
fn cost_at(known: [Sample], frame: Int) -> Duration {
  require not known.is_empty()

  at = known.partition_point(sample => sample.frame < frame)
  if at == known.size { return known[at - 1].took }
  if at == 0 or known[at].frame == frame { return known[at].took }
  (known[at - 1].took + known[at].took) / 2
}

// Adds the frames from `start` up to `end`, which have no picture and so need both renders.
fn Estimate.add_gap(edit self, start: Int, end: Int, rough: [Sample], final: [Sample]) {
  if start == end { return }
  final_cost = cost_at(final, start)
  @add(end - start, final_cost)
  @add(
    end - start,
    if rough.is_empty() { final_cost / assumed_ratio } else { cost_at(rough, start) },
  )
}

fn Estimate.add(edit self, count: Int, cost: Duration) {
  @work += cost * count
  @longest = max(@longest, cost)
}
