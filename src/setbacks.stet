// What one computer does about its failures on one version of a shot.
//
// A failure may be the computer's fault, the scene's or one frame's, and there's no telling which.
// Keeping count for each computer and shot means that a computer that's off holds up no frames, and
// a broken scene holds up no computers.
import ./passes { Task }
import ./shot { Shot }

const first_rest = 1s
const longest_rest = 1m

pub type Setbacks {
  failures: Map<Task, Int> = Map(),
  // How long it rested after its latest render, which is 0s if that succeeded.
  rest: Duration = 0s,
  rests_until: MonotonicTime = MonotonicTime.distant_past(),
}

pub fn Setbacks.new() -> Setbacks { Setbacks {} }

pub fn Setbacks.is_failing(self) -> Bool { @rest > 0s }

pub fn Setbacks.note_failure(edit self, task: Task, now: MonotonicTime) {
  @failures.increment(task)
  @rest = min(max(@rest * 2, first_rest), longest_rest)
  @rests_until = now + @rest
}

pub fn Setbacks.note_success(edit self) { @rest = 0s }

// A task that has failed is never given up on, but it waits until there's nothing else to do.
pub fn Setbacks.next_task(self, of: Shot, under_way: Set<Task>, now: MonotonicTime) -> Task? {
  if now < @rests_until { return none }
  failed = @failures.keys()
  if passes.next_task(of, under_way.union(Set.of(failed))) is some(fresh) { return fresh }
  failed
    .filter(task => of.lacks(task.frame, task.quality) and not under_way.has(task))
    .min_by(task => @failures[task])
}
