// The order of the renders within one shot.
import ./frames { Frame }
import ./shot { Quality, Shot }

// The sparse pass has every eighth frame, which is three pictures a second in most shots.
const sparse_spacing = 8

// In the order that they're done.
pub type Pass = sparse | fill | final

pub data Task { frame: Frame, quality: Quality }

pub fn Task.pass(self, of: Shot) -> Pass {
  claim (result is :final) == (@quality is :final)
  claim (result is :sparse) == (@quality is :rough and (@frame - of.details.frames.first) % 8 == 0)

  if @quality is :final { return :final }
  if is_spaced(of, @frame, sparse_spacing) { :sparse } else { :fill }
}

// The pass that it ranks with among other shots' tasks. A deadline can't be judged until a render
// has been timed, and imports may have left the shot no sparse one.
pub fn Task.standing(self, of: Shot) -> Pass {
  claim (result is :sparse)
    == (@pass(of) is :sparse
      or (@quality is :rough and of.details.due is not none and of.latest_times.is_empty()))
  claim (result is :final) == (@quality is :final)

  needs_timing = of.details.due is not none and of.latest_times.is_empty()
  if needs_timing and @quality is :rough { :sparse } else { @pass(of) }
}

// Whether its frame is in the shot, and would be the better for it.
pub fn Task.is_needed(self, of: Shot) -> Bool {
  of.details.frames.has(@frame) and of.lacks(@frame, @quality)
}

fn is_spaced(of: Shot, frame: Frame, spacing: Int) -> Bool {
  require spacing > 0

  (frame - of.details.frames.first) % spacing == 0
}

fn is_open(of: Shot, task: Task, taken: Set<Task>) -> Bool {
  of.lacks(task.frame, task.quality) and not taken.has(task)
}

// Returns what to render next, apart from the tasks that are taken. A final picture doesn't wait
// for rough ones that are under way, since that would leave a computer idle.
pub fn next_task(of: Shot, taken: Set<Task>) -> Task? {
  claim if result is some(task) {
    of.details.frames.has(task.frame) and of.lacks(task.frame, task.quality) and not taken.has(task)
  }

  // If anything is left, it finds a task, and nothing is left of an earlier pass than that task's.
  claim every other: Task {
    if of.details.frames.has(other.frame) and is_open(of, other, taken) {
      result is some(task) and Int(task.pass(of)) <= Int(other.pass(of))
    }
  }

  most_spaced(of, :rough, taken) else most_spaced(of, :final, taken)
}

// Halves the spacing until it finds an open frame, so that the pictures are always spread evenly.
// Final ones are spread too, which shows early what each part of the shot costs.
fn most_spaced(of: Shot, quality: Quality, taken: Set<Task>) -> Task? {
  claim if result is some(task) {
    task.quality == quality and of.details.frames.has(task.frame) and is_open(of, task, taken)
  }

  claim every frame: Frame {
    if of.details.frames.has(frame) and is_open(of, Task { frame, quality }, taken) {
      result is some(task)
        and if is_spaced(of, frame, sparse_spacing) { is_spaced(of, task.frame, sparse_spacing) }
    }
  }

  for halvings, spacing in spacings {
    invariant every frame: Frame {
      if of.details.frames.has(frame) and is_open(of, Task { frame, quality }, taken) {
        halvings < 32 and (halvings < 29 or not is_spaced(of, frame, sparse_spacing))
      }
    }

    if first_open(of, quality, spacing, taken) is some(task) { return task }
  }

  none
}

const spacings: List<Int> = List.filled_by(32, halvings => 1 << (31 - halvings))

fn first_open(of: Shot, quality: Quality, spacing: Int, taken: Set<Task>) -> Task? {
  require spacing > 0
  claim if result is some(task) {
    task.quality == quality
      and of.details.frames.has(task.frame)
      and is_open(of, task, taken)
      and is_spaced(of, task.frame, spacing)
  }

  claim if result is none {
    every frame: Frame {
      if of.details.frames.has(frame) and is_spaced(of, frame, spacing) {
        not is_open(of, Task { frame, quality }, taken)
      }
    }
  }

  for frame in of.details.frames.first..=of.details.frames.last by spacing {
    task = Task { frame, quality }
    if is_open(of, task, taken) { return task }
  }

  none
}
