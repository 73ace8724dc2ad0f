// What each computer is doing, and what it should do next. It knows nothing of files or processes.
// This file keeps track of the shots and the renders, and schedule/choice.stet chooses.
//
// `now` is the date and time, which deadlines go by. `steady` is the clock that's never set back,
// which rests and holds go by.
part schedule/choice, schedule/terms

import ./computers { Capacity, Roster, Settings, Speed, capacity_of, one_computer }
import ./costs { Estimate }
import ./deadlines { Load, Offer }
import ./passes { Pass, Task }
import ./setbacks { Setbacks }
import ./shot { Job, Shot, Version }

pub data Render {
  shot_name: Text,
  job: Job,
  speed: Speed,  // its computer's, when it started
  // Its computer was switched off. Switching that on again doesn't bring the render back.
  is_recalled: Bool = false,
}

fn Render.task(self) -> Task { Task { frame: @job.frame, quality: @job.quality } }

pub type Outcome = succeeded | failed(ran: Duration) | canceled

type Tracked {
  shot: Shot,
  // This is kept because every choice needs every shot's. It's none if the shot is finished or
  // paused.
  load: Load?,
  is_paused: ProofOnly<Bool>,
  setbacks: Map<Text, Setbacks>,  // by computer
}
  claim @load == if @is_paused { none } else { load_of(@shot) }

pub type Schedule {
  pub readonly computers: List<Text>,
  pub readonly settings: Settings = Settings.new(),
  shots: Map<Text, Tracked> = Map(),
  // By computer. An outdated render stays here, and keeps its computer busy, until it has stopped.
  pub readonly running: Map<Text, Render> = Map(),
}
  // A computer that's off has no render that's wanted.
  claim every computer, render in @running { @settings.of(computer).is_on or render.is_recalled }

pub fn Schedule.new(take computers: List<Text>) -> Schedule { Schedule { computers } }

// Takes in the latest settings, and recalls the renders of the computers that are off.
pub fn Schedule.configure(edit self, take settings: Settings) {
  claim identical(self, Schedule { ..old self, settings: old settings, running: @running })
  claim every computer: Text {
    @running.get(computer)
      == if (old @running).get(computer) is some(was) {
        Render { ..was, is_recalled: was.is_recalled or not @settings.of(computer).is_on }
      } else {
        none
      }
  }

  for computer, edit render in @running {
    if not settings.of(computer).is_on { render.is_recalled = true }
  }

  @settings = settings
}

fn Schedule.speed_of(self, computer: Str) -> Speed { @settings.of(computer).speed }

// The order in which free computers choose. Those that are equally fast keep their places.
pub fn Schedule.fastest_first(self) -> List<Text> {
  claim is_permutation(result, @computers)
  claim every at in 1..result.size { @speed_of(result[at - 1]) >= @speed_of(result[at]) }

  @computers.sorted_by(computer => -@speed_of(computer))
}

// Returns none for a finished shot.
pub fn load_of(shot: Shot) -> Load? {
  claim (result is none) == shot.is_finished()
  claim if result is some(load) { load.due == shot.details.due }

  if shot.is_finished() { return none }
  Load { due: shot.details.due, estimate: costs.estimate(shot) else Estimate {} }
}

pub fn Schedule.get(self, name: Str) -> read Shot? { @shots.get(name)?.shot }

// Adds a shot, or replaces what was known of it. A new version may have mended whatever made its
// renders fail, so it starts with no setbacks.
pub fn Schedule.track(edit self, name: Str, take latest: Shot) {
  claim @shots.get(name) is some(tracked)
    and identical(tracked.shot, old latest)
    and not tracked.is_paused
  claim every other: Text {
    other == name or identical(@shots.get(other), (old @shots).get(other))
  }

  load = load_of(latest)
  if edit @shots.get(name) is some(tracked) {
    if (tracked.shot.id, tracked.shot.version) != (latest.id, latest.version) {
      tracked.setbacks.clear()
    }

    (tracked.shot, tracked.load, tracked.is_paused) = (latest, load, proof_only(false))
  } else {
    @shots[name] = Tracked { shot: latest, load, is_paused: proof_only(false), setbacks: Map() }
  }
}

// Starts no more of the shot's renders until it's tracked again. Those under way carry on.
pub fn Schedule.pause(edit self, name: Str) {
  claim if @shots.get(name) is some(tracked) { tracked.is_paused }
  claim identical(@get(name), (old self).get(name))
  claim every other: Text {
    other == name or identical(@shots.get(other), (old @shots).get(other))
  }

  if edit @shots.get(name) is some(tracked) {
    (tracked.load, tracked.is_paused) = (none, proof_only(true))
  }
}

pub fn Schedule.forget(edit self, name: Str) {
  claim every other: Text {
    identical(@shots.get(other), if other == name { none } else { (old @shots).get(other) })
  }

  @shots.retain((other, _) => other != name)
}

// False once an edit has changed the render's frame, a picture as good has come, the shot is gone,
// or the render has been recalled.
pub fn Schedule.is_wanted(self, render: Render) -> Bool {
  claim result
    == (not render.is_recalled
      and @shots.get(render.shot_name) is some(tracked)
      and tracked.shot.wants(render.job))

  not render.is_recalled and @get(render.shot_name) is some(latest) and latest.wants(render.job)
}

// A computer that fails at every unfinished shot is probably down.
pub fn Schedule.roster(self) -> Roster {
  unfinished = @shots.count((_, tracked) => tracked.load is not none)
  failing = @computers.filter(computer => {
    failed = @shots.count((_, tracked) => {
      tracked.load is not none and tracked.setbacks.get(computer)?.is_failing() == true
    })

    failed > 0 and failed == unfinished
  })

  Roster { names: @computers, failing }
}

// What the deadlines can count on.
fn Schedule.capacity(self) -> Capacity {
  capacity_of(@roster().computers(@settings)) else one_computer
}

fn Schedule.loads(self) -> List<Load> {
  // The work of every unfinished shot counts against the deadlines, unless the shot is paused.
  claim every _, tracked in @shots {
    if tracked.load is some(load) { result.has(load) }
  }

  @shots.filter_map((_, tracked) => tracked.load)
}

// Returns the names of the shots that are at risk, with their deadlines.
pub fn Schedule.at_risk(self, now: Moment) -> Map<Text, Moment> {
  claim every name, _ in result { @shots.has(name) }
  claim every name, tracked in @shots {
    result.get(name) == if @is_at_risk(tracked, now) { tracked.shot.details.due } else { none }
  }

  loads = @loads()
  capacity = @capacity()
  Map.of_pairs(@shots.filter_map((name, tracked) => {
    due = try tracked.load?.due
    if deadlines.is_at_risk(due, loads, capacity, now) { (copy name, due) } else { none }
  }))
}

pub fn Schedule.versions_in_use(self, name: Str) -> List<Version> {
  @running.values().filter(render => render.shot_name == name).map(render => render.job.version)
}

// Frees the computer once its render has ended.
pub fn Schedule.release(edit self, computer: Str, outcome: Outcome, steady: MonotonicTime) {
  claim every other: Text {
    @running.get(other) == if other == computer { none } else { (old @running).get(other) }
  }

  // Only a failure holds work back, and only from that computer and in that shot.
  claim every name: Text, task: Task, other: Text, later: MonotonicTime {
    if @is_set_back(name, task, other, later)
        and not (old self).is_set_back(name, task, other, later) {
      outcome is :failed(_)
        and other == computer
        and (old @running).get(computer)?.shot_name == name
    }
  }

  claim every name: Text, task: Task, other: Text, later: MonotonicTime {
    if @is_held(name, task, other, later) and not (old self).is_held(name, task, other, later) {
      outcome is :failed(_)
        and other == computer
        and (old @running).get(computer)?.shot_name == name
    }
  }

  ended = @running.swap_remove(computer) else panic("only a busy computer is released")
  edit tracked = @shots.get(ended.shot_name) else return

  // What happened to an earlier version says nothing about the latest.
  if (tracked.shot.id, tracked.shot.version) != (ended.job.shot_id, ended.job.version) { return }
  edit history = tracked.setbacks.get_or_insert(computer, Setbacks.new())
  match outcome {
    :succeeded => history.note_success()
    :failed(ran) => history.note_failure(ended.task(), ran, steady)
    :canceled => {}
  }
}
