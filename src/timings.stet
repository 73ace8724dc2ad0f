// What finished renders say about the frames beside them.
import time
import ./frames { Frame }

// What's known of one frame. Lists of these are in order of frame.
pub data Sample<T> { frame: Frame, value: T }

// A final render's time divided by its frame's rough time. It keeps both, so nothing is rounded.
pub data Ratio { final: time.Milliseconds, rough: time.Milliseconds }

// What the final render would cost, of a frame with this rough time.
pub fn Ratio.scale(self, rough: Duration) -> Duration {
  // A rough render that took no time gives nothing to scale by.
  if @rough == 0s { return @final }

  // A product that's too long stops at the longest Duration, as a sum does.
  1us * (rough.micros().mul_div(@final.micros(), @rough.micros(), :floor) else Int.max_value())
}

// The frame's own time if it has a sample. Otherwise it's the mean of the times that the nearest
// sample on each side gives, or just the one if there's only one side.
pub fn mean_at<T>(known: [Sample<T>], frame: Int, time_of: fn(T) -> Duration) -> Duration {
  require not known.is_empty()

  at = known.partition_point(sample => sample.frame < frame)
  if at == known.size { return time_of(known[at - 1].value) }
  if at == 0 or known[at].frame == frame { return time_of(known[at].value) }
  (time_of(known[at - 1].value) + time_of(known[at].value)) / 2
}

pub fn time_of_frame(known: [Sample<Duration>], frame: Int) -> Duration {
  require not known.is_empty()

  mean_at(known, frame, took => took)
}
