// The order of the renders within one shot.
import ./frames { Frame }
import ./shot { Quality, Shot }

// The sparse pass has every eighth frame, which is three pictures a second in most shots.
const sparse_spacing = 8

// A frame number has 32 bits, so the spacings that can matter are 2^31, 2^30 and so on down to 1.
const spacing_count = 32
const spacings: List<Int> = List.filled_by(spacing_count, at => 1 << (spacing_count - 1 - at))

// All but the last three, which are 4, 2 and 1, find only frames of the sparse pass.
const sparse_spacing_count = spacing_count - 3

// In the order that they're done.
pub type Pass = sparse | fill | final

pub data Task { frame: Frame, quality: Quality }

pub fn Task.pass(self, shot: Shot) -> Pass {
  claim (result is :final) == (@quality is :final)
  claim (result is :sparse)
    == (@quality is :rough and (@frame - shot.details.frames.first) % 8 == 0)

  if @quality is :final { return :final }
  if is_spaced(shot, @frame, sparse_spacing) { :sparse } else { :fill }
}

// The pass that it counts as, beside other shots' tasks. A deadline can't be judged until a render
// has been timed, and imports may have left the shot no sparse one.
pub fn Task.pass_across_shots(self, shot: Shot) -> Pass {
  claim (result is :sparse)
    == (@pass(shot) is :sparse
      or (@quality is :rough and shot.details.due is not none and shot.latest_times.is_empty()))
  claim (result is :final) == (@quality is :final)

  needs_timing = shot.details.due is not none and shot.latest_times.is_empty()
  if needs_timing and @quality is :rough { :sparse } else { @pass(shot) }
}

// Whether its frame is in the shot, and would be the better for it.
pub fn Task.is_needed(self, shot: Shot) -> Bool {
  shot.details.frames.has(@frame) and shot.lacks(@frame, @quality)
}

fn is_spaced(shot: Shot, frame: Frame, spacing: Int) -> Bool {
  require spacing > 0

  (frame - shot.details.frames.first) % spacing == 0
}

fn is_open(shot: Shot, task: Task, taken: Set<Task>) -> Bool {
  shot.lacks(task.frame, task.quality) and not taken.has(task)
}

// Returns what to render next, apart from the tasks that are taken. A final picture doesn't wait
// for rough ones that are under way, since that would leave a computer idle.
pub fn next_task(shot: Shot, taken: Set<Task>) -> Task? {
  claim if result is some(task) {
    shot.details.frames.has(task.frame)
      and shot.lacks(task.frame, task.quality)
      and not taken.has(task)
  }

  // If anything is left, it finds a task, and nothing is left of an earlier pass than that task's.
  claim every other: Task {
    if shot.details.frames.has(other.frame) and is_open(shot, other, taken) {
      result is some(task) and Int(task.pass(shot)) <= Int(other.pass(shot))
    }
  }

  most_spaced(shot, :rough, taken) else most_spaced(shot, :final, taken)
}

// Halves the spacing until it finds an open frame, so that the pictures are always spread evenly.
// Final ones are spread too, which shows early what each part of the shot costs.
fn most_spaced(shot: Shot, quality: Quality, taken: Set<Task>) -> Task? {
  claim if result is some(task) {
    task.quality == quality and shot.details.frames.has(task.frame) and is_open(shot, task, taken)
  }

  claim every frame: Frame {
    if shot.details.frames.has(frame) and is_open(shot, Task { frame, quality }, taken) {
      result is some(task)
        and if is_spaced(shot, frame, sparse_spacing) {
          is_spaced(shot, task.frame, sparse_spacing)
        }
    }
  }

  for halvings, spacing in spacings {
    // If a frame is open, a spacing that finds it is still to come. For a frame of the sparse pass,
    // so is a sparse one.
    invariant every frame: Frame {
      if shot.details.frames.has(frame) and is_open(shot, Task { frame, quality }, taken) {
        halvings < spacing_count
          and (halvings < sparse_spacing_count or not is_spaced(shot, frame, sparse_spacing))
      }
    }

    if first_open(shot, quality, spacing, taken) is some(task) { return task }
  }

  none
}

fn first_open(shot: Shot, quality: Quality, spacing: Int, taken: Set<Task>) -> Task? {
  require spacing > 0
  claim if result is some(task) {
    task.quality == quality
      and shot.details.frames.has(task.frame)
      and is_open(shot, task, taken)
      and is_spaced(shot, task.frame, spacing)
  }

  claim if result is none {
    every frame: Frame {
      if shot.details.frames.has(frame) and is_spaced(shot, frame, spacing) {
        not is_open(shot, Task { frame, quality }, taken)
      }
    }
  }

  for frame in shot.details.frames.first..=shot.details.frames.last by spacing {
    task = Task { frame, quality }
    if is_open(shot, task, taken) { return task }
  }

  none
}
