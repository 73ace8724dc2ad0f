// Pauses the simulated programs at a file operation, so that a test can act just then.
//
// Each of these returns what it ran and what `meanwhile` returned. That's none if there weren't so
// many operations, and then `meanwhile` wasn't called.
import sim
import server/scenarios { HostProcess, wait }
import ./studio { start_worker }

// These are more than any test's command or worker makes, which `pause_at_each` checks.
const most_in_command = 160
const most_in_worker = 300

// One of a command's file operations, for a test to draw.
pub type Operation = Int where 1 <= it <= most_in_command

// The pause lasts until `meanwhile` returns, or for 3 s if that's sooner.
pub fn pause_at<A: Owned, B: Owned>(
  operation: Int,
  run: concurrent fn() -> A,
  meanwhile: concurrent fn() -> B,
) -> (A, B?) {
  sim.pause_at_file_operation(operation, 3s, run, _ => meanwhile())
}

// Runs the test again for each of a command's operations, and gives `meanwhile` its number.
pub fn pause_command_at_each<A: Owned, B: Owned>(
  run: concurrent fn() -> A,
  meanwhile: concurrent fn(Int) -> B,
) -> (A, B?) {
  pause_at_each(most_in_command, run, meanwhile)
}

// The same for a worker, from its start until it has saved its first rough picture.
pub fn pause_worker_at_each<B: Owned>(meanwhile: concurrent fn(Int) -> B) -> (HostProcess, B?) {
  pause_at_each(most_in_worker, work_on_one_rough, meanwhile)
}

fn work_on_one_rough() -> HostProcess {
  worker = start_worker("")
  wait(12s)
  worker
}

fn pause_at_each<A: Owned, B: Owned>(
  most: Int,
  run: concurrent fn() -> A,
  meanwhile: concurrent fn(Int) -> B,
) -> (A, B?) {
  operation = each(1..=most)
  (ran, paused) = pause_at(operation, run, () => meanwhile(operation))
  if operation == most { expect paused is none }
  (ran, paused)
}
