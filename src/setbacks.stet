// What one computer does about its failures on one version of a shot.
//
// A failure may be the computer's fault, the scene's or one frame's, and there's no telling which.
// Keeping count for each computer and shot means that a computer that's down holds up no frames,
// and a broken scene holds up no computers.
import ./passes { Task }
import ./shot { Shot }

const first_rest = 1s
const longest_rest = 1m

// Retries wait this many times as long as a repeated failure ran, so they get a tenth of the time.
const hold_factor = 9

pub type Setbacks {
  failures: Map<Task, Int> = Map(),
  // How long it rested after its latest render, which is 0s if that succeeded.
  rest: Duration = 0s,
  rests_until: MonotonicTime = MonotonicTime.distant_past(),
  holds_until: MonotonicTime = MonotonicTime.distant_past(),
}

pub fn Setbacks.new() -> Setbacks {
  claim every task: Task { not result.has_failed(task) }
  claim every steady: MonotonicTime {
    not result.is_resting(steady) and not result.is_holding(steady)
  }

  Setbacks {}
}

pub fn Setbacks.is_failing(self) -> Bool { @rest > 0s }

pub fn Setbacks.note_failure(edit self, task: Task, ran: Duration, steady: MonotonicTime) {
  claim every other: Task {
    @has_failed(other) == (other == task or (old self).has_failed(other))
  }

  // However often it fails, the computer is back at the shot within a minute.
  claim not @is_resting(steady + 1m)

  // Only a task that has failed before begins a hold, and it never cuts an earlier one short.
  claim every later: MonotonicTime {
    @is_holding(later)
      == ((old self).is_holding(later)
        or ((old self).has_failed(task) and later < steady + ran * 9))
  }

  if @failures.has(task) { @holds_until = max(@holds_until, steady + ran * hold_factor) }
  @failures.increment(task)
  @rest = min(max(@rest * 2, first_rest), longest_rest)
  @rests_until = steady + @rest
}

pub fn Setbacks.note_success(edit self) { @rest = 0s }

pub spec fn Setbacks.is_resting(self, steady: MonotonicTime) -> Bool { steady < @rests_until }

pub spec fn Setbacks.has_failed(self, task: Task) -> Bool { @failures.has(task) }

pub spec fn Setbacks.is_holding(self, steady: MonotonicTime) -> Bool { steady < @holds_until }

// Whether the task has to wait until the computer has no other work, in any shot.
pub fn Setbacks.holds_back(self, task: Task, steady: MonotonicTime) -> Bool {
  claim result == (@has_failed(task) and @is_holding(steady))

  @failures.has(task) and steady < @holds_until
}

pub fn Setbacks.allows_joining(self, task: Task, steady: MonotonicTime) -> Bool {
  claim result == (not @is_resting(steady) and not @has_failed(task))

  steady >= @rests_until and not @failures.has(task)
}

// A task that has failed is never given up on, but it waits until there's nothing else to do.
pub fn Setbacks.next_task(self, shot: Shot, under_way: Set<Task>, steady: MonotonicTime) -> Task? {
  claim if result is some(task) {
    not @is_resting(steady) and task.is_needed(shot) and not under_way.has(task)
  }

  // Unless the computer is resting, it gets a task if any is left. No task that hasn't failed is
  // passed over for one that has, or for one of a later pass.
  claim every other: Task {
    if not @is_resting(steady) and other.is_needed(shot) and not under_way.has(other) {
      result is some(task)
        and if not @has_failed(other) {
          not @has_failed(task) and Int(task.pass(shot)) <= Int(other.pass(shot))
        }
    }
  }

  if steady < @rests_until { return none }
  failed = @failures.keys()
  if passes.next_task(shot, under_way.union(Set.of(failed))) is some(fresh) { return fresh }
  failed
    .filter(task => task.is_needed(shot) and not under_way.has(task))
    .min_by(task => @failures[task])
}
