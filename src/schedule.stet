// What each computer is doing, and what it should do next. It knows nothing of files or processes.
//
// `now` is the date and time, which deadlines go by. `steady` is the clock that's never set back,
// which rests and holds go by.
part schedule/terms

import ./computers { Capacity, Roster, Settings, Speed, capacity_of, one_computer }
import ./costs { Estimate }
import ./deadlines { Load, Offer }
import ./passes { Pass, Task }
import ./setbacks { Setbacks }
import ./shot { Job, Shot, Version }

// A computer may join a final if it's this many times as fast as those that are on it.
const join_factor = 2

pub data Render {
  shot_name: Text,
  job: Job,
  speed: Speed,  // its computer's, when it started
  // Its computer was switched off. Switching that on again doesn't bring the render back.
  is_recalled: Bool = false,
}

fn Render.task(self) -> Task { Task { frame: @job.frame, quality: @job.quality } }

pub type Outcome = succeeded | failed(ran: Duration) | canceled

type Tracked {
  shot: Shot,
  // This is kept because every choice needs every shot's. It's none if the shot is finished or
  // paused.
  load: Load?,
  is_paused: ProofOnly<Bool>,
  setbacks: Map<Text, Setbacks>,  // by computer
}
  claim @load == if @is_paused { none } else { load_of(@shot) }

pub type Schedule {
  pub readonly computers: List<Text>,
  pub readonly settings: Settings = Settings.new(),
  shots: Map<Text, Tracked> = Map(),
  // By computer. An outdated render stays here, and keeps its computer busy, until it has stopped.
  pub readonly running: Map<Text, Render> = Map(),
}
  // A computer that's off has no render that's wanted.
  claim every computer, render in @running { @settings.of(computer).is_on or render.is_recalled }

pub fn Schedule.new(take computers: List<Text>) -> Schedule { Schedule { computers } }

// Takes in the latest settings, and recalls the renders of the computers that are off.
pub fn Schedule.configure(edit self, take settings: Settings) {
  claim identical(self, Schedule { ..old self, settings: old settings, running: @running })
  claim every computer: Text {
    @running.get(computer)
      == if (old @running).get(computer) is some(was) {
        Render { ..was, is_recalled: was.is_recalled or not @settings.of(computer).is_on }
      } else {
        none
      }
  }

  for computer, edit render in @running {
    if not settings.of(computer).is_on { render.is_recalled = true }
  }

  @settings = settings
}

fn Schedule.speed_of(self, computer: Str) -> Speed { @settings.of(computer).speed }

// The order in which free computers choose. Those that are equally fast keep their places.
pub fn Schedule.fastest_first(self) -> List<Text> {
  claim is_permutation(result, @computers)
  claim every at in 1..result.size { @speed_of(result[at - 1]) >= @speed_of(result[at]) }

  @computers.sorted_by(computer => -@speed_of(computer))
}

// Returns none for a finished shot.
pub fn load_of(shot: Shot) -> Load? {
  claim (result is none) == shot.is_finished()
  claim if result is some(load) { load.due == shot.details.due }

  if shot.is_finished() { return none }
  Load { due: shot.details.due, estimate: costs.estimate(shot) else Estimate {} }
}

pub fn Schedule.get(self, name: Str) -> read Shot? { @shots.get(name)?.shot }

// Adds a shot, or replaces what was known of it. A new version may have mended whatever made its
// renders fail, so it starts with no setbacks.
pub fn Schedule.track(edit self, name: Str, take latest: Shot) {
  claim @shots.get(name) is some(tracked)
    and identical(tracked.shot, old latest)
    and not tracked.is_paused
  claim every other: Text {
    other == name or identical(@shots.get(other), (old @shots).get(other))
  }

  load = load_of(latest)
  if edit @shots.get(name) is some(tracked) {
    if (tracked.shot.id, tracked.shot.version) != (latest.id, latest.version) {
      tracked.setbacks.clear()
    }

    (tracked.shot, tracked.load, tracked.is_paused) = (latest, load, proof_only(false))
  } else {
    @shots[name] = Tracked { shot: latest, load, is_paused: proof_only(false), setbacks: Map() }
  }
}

// Starts no more of the shot's renders until it's tracked again. Those under way carry on.
pub fn Schedule.pause(edit self, name: Str) {
  claim if @shots.get(name) is some(tracked) { tracked.is_paused }
  claim identical(@get(name), (old self).get(name))
  claim every other: Text {
    other == name or identical(@shots.get(other), (old @shots).get(other))
  }

  if edit @shots.get(name) is some(tracked) {
    (tracked.load, tracked.is_paused) = (none, proof_only(true))
  }
}

pub fn Schedule.forget(edit self, name: Str) {
  claim every other: Text {
    identical(@shots.get(other), if other == name { none } else { (old @shots).get(other) })
  }

  @shots.retain((other, _) => other != name)
}

// False once an edit has changed the render's frame, a picture as good has come, the shot is gone,
// or the render has been recalled.
pub fn Schedule.is_wanted(self, render: Render) -> Bool {
  claim result
    == (not render.is_recalled
      and @shots.get(render.shot_name) is some(tracked)
      and tracked.shot.wants(render.job))

  not render.is_recalled and @get(render.shot_name) is some(latest) and latest.wants(render.job)
}

// A computer that fails at every unfinished shot is probably down.
pub fn Schedule.roster(self) -> Roster {
  unfinished = @shots.count((_, tracked) => tracked.load is not none)
  failing = @computers.filter(computer => {
    failed = @shots.count((_, tracked) => {
      tracked.load is not none and tracked.setbacks.get(computer)?.is_failing() == true
    })

    failed > 0 and failed == unfinished
  })

  Roster { names: @computers, failing }
}

// What the deadlines can count on.
fn Schedule.capacity(self) -> Capacity {
  capacity_of(@roster().computers(@settings)) else one_computer
}

fn Schedule.loads(self) -> List<Load> {
  // The work of every unfinished shot counts against the deadlines, unless the shot is paused.
  claim every _, tracked in @shots {
    if tracked.load is some(load) { result.has(load) }
  }

  @shots.filter_map((_, tracked) => tracked.load)
}

// Returns the names of the shots that are at risk, with their deadlines.
pub fn Schedule.at_risk(self, now: Moment) -> Map<Text, Moment> {
  claim every name, _ in result { @shots.has(name) }
  claim every name, tracked in @shots {
    result.get(name) == if @is_at_risk(tracked, now) { tracked.shot.details.due } else { none }
  }

  loads = @loads()
  capacity = @capacity()
  Map.of_pairs(@shots.filter_map((name, tracked) => {
    due = try tracked.load?.due
    if deadlines.is_at_risk(due, loads, capacity, now) { (copy name, due) } else { none }
  }))
}

pub fn Schedule.versions_in_use(self, name: Str) -> List<Version> {
  @running.values().filter(render => render.shot_name == name).map(render => render.job.version)
}

fn Schedule.under_way(self, name: Str) -> Set<Task> {
  claim every task: Task { result.has(task) == @is_under_way(name, task) }

  Set.of(@running.filter_map((_, render) => {
    if render.shot_name == name and @is_wanted(render) { render.task() } else { none }
  }))
}

// The speed of the fastest computer that's on the task.
fn Schedule.pace(self, name: Str, task: Task) -> Speed? {
  claim every other, render in @running {
    if @is_on(render, name, task) { result is some(fastest) and fastest >= @speed_of(other) }
  }

  claim if result is some(fastest) {
    any other, render in @running { @is_on(render, name, task) and @speed_of(other) == fastest }
  }

  speeds = @running.filter_map((other, render) => {
    is_on_it = render.shot_name == name and render.task() == task and @is_wanted(render)
    if is_on_it { @speed_of(other) } else { none }
  })

  speeds.max()
}

// The slowest of the shot's finals that the computer may join.
fn Schedule.final_to_join(self, name: Str, computer: Str, steady: MonotonicTime) -> Task? {
  claim if result is some(task) {
    @can_join(name, task, computer, steady) and @is_slowest_join(name, task, computer, steady)
  } else {
    not @has_join(name, computer, steady)
  }

  @under_way(name)
    .keys()
    .filter(task => @may_join(name, task, computer, steady))
    .min_by(task => (@pace(name, task) else panic("it's under way"), task.frame))
}

fn Schedule.may_join(self, name: Str, task: Task, computer: Str, steady: MonotonicTime) -> Bool {
  claim result == @can_join(name, task, computer, steady)

  tracked = @shots.get(name) else return false
  pace = @pace(name, task) else return false
  task.quality is :final
    and @speed_of(computer) >= pace * join_factor
    and tracked.load is not none
    and tracked.setbacks.get(computer)?.allows_joining(task, steady) != false
}

// A computer takes a render of one rank only if no shot has one of an earlier rank for it.
type Rank =
  | work        // a task that isn't held back, or a join in a shot at risk
  | spare_join  // a join in any other shot
  | held_retry

// What a shot would give a free computer.
data Candidate { render: Render, offer: Offer, rank: Rank }

fn Schedule.candidate(
  self,
  name: Str,
  computer: Str,
  is_at_risk: Bool,
  steady: MonotonicTime,
) -> Candidate? {
  claim if result is some(next) {
    next.render.shot_name == name and @is_next(next, computer, is_at_risk, steady)
  } else {
    not @has_work(name, computer, steady) and not @has_join(name, computer, steady)
  }

  tracked = try @shots.get(name)
  load = try tracked.load
  shot = tracked.shot
  history = tracked.setbacks.get(computer) else Setbacks.new()
  open = history.next_task(shot, @under_way(name), steady)
  (task, rank) = if open is some(own) and not history.holds_back(own, steady) {
    (own, Rank.work)
  } else if @final_to_join(name, computer, steady) is some(joined) {
    (joined, if is_at_risk { Rank.work } else { Rank.spare_join })
  } else {
    (try open, Rank.held_retry)
  }

  job = Job { shot_id: shot.id, version: shot.version, frame: task.frame, quality: task.quality }
  Candidate {
    render: Render { shot_name: name, job, speed: @speed_of(computer) },
    offer: Offer {
      due: shot.details.due,
      pass: task.standing(shot),
      work_left: load.estimate.work,
    },
    rank,
  }
}

fn Schedule.candidates(
  self,
  computer: Str,
  at_risk: Map<Text, Moment>,
  steady: MonotonicTime,
) -> List<Candidate> {
  claim every next in result {
    @is_next(next, computer, at_risk.has(next.render.shot_name), steady)
  }

  claim every name, _ in @shots {
    if @has_work(name, computer, steady) or @has_join(name, computer, steady) {
      any next in result { next.render.shot_name == name }
    }
  }

  @shots.filter_map((name, _) => @candidate(name, computer, at_risk.has(name), steady))
}

// The candidates of the earliest rank that has any.
fn Schedule.ready(
  self,
  computer: Str,
  at_risk: Map<Text, Moment>,
  now: ProofOnly<Moment>,
  steady: MonotonicTime,
) -> List<Candidate> {
  proved require every name, tracked in @shots { at_risk.has(name) == @is_at_risk(tracked, now) }
  claim every next in result {
    @is_next(next, computer, at_risk.has(next.render.shot_name), steady)
      and @has_ready_work(next.render.shot_name, computer, now, steady)
  }

  claim every name, _ in @shots {
    if @has_ready_work(name, computer, now, steady) {
      any next in result { next.render.shot_name == name }
    }
  }

  var candidates = @candidates(computer, at_risk, steady)
  earliest = candidates.min_by(next => Int(next.rank))?.rank
  candidates.retain(next => next.rank == earliest)
  candidates
}

fn Schedule.is_free(self, computer: Str) -> Bool {
  claim result == (@settings.of(computer).is_on and not @running.has(computer))

  @settings.of(computer).is_on and not @running.has(computer)
}

// Gives the computer its next render, unless it's off or busy, or there's nothing for it to do.
pub fn Schedule.start_next(
  edit self,
  computer: Str,
  now: Moment,
  steady: MonotonicTime,
) -> Render? {
  spec was = old self

  // A computer that's on gets one render at a time, and is never left idle while a shot has work
  // for it, or a final that it may join. One that's off gets none.
  claim if result is some(render) {
    was.is_free(computer) and was.can_start(render, computer, steady)
  } else {
    not was.is_free(computer) or every name, _ in was.shots {
      not was.has_work(name, computer, steady) and not was.has_join(name, computer, steady)
    }
  }

  // A retry that's held back is started only if there's no other work, and nothing to join.
  claim if result is some(render)
      and was.is_held(render.shot_name, render.task(), computer, steady) {
    was.has_only_held_work(computer, steady)
  }

  // Joining comes last in its shot, and after every other shot's work unless it's at risk.
  claim if result is some(render) and was.is_under_way(render.shot_name, render.task()) {
    not was.has_unheld_work(render.shot_name, computer, steady)
      and (was.is_at_risk(was.shots[render.shot_name], now)
        or was.has_nothing_pressing(computer, now, steady))
  }

  // Within a shot, it joins the slowest first.
  claim if result is some(render) and was.is_under_way(render.shot_name, render.task()) {
    was.is_slowest_join(render.shot_name, render.task(), computer, steady)
  }

  // Among equal computers, no work is ever done twice.
  claim if result is some(render)
      and every other, _ in was.running { was.speed_of(other) == was.speed_of(computer) } {
    not was.is_under_way(render.shot_name, render.task())
  }

  // No computer goes to a lost deadline while it could help a smaller shot to meet one.
  claim if result is some(render) {
    not was.passes_over(was.shots[render.shot_name], computer, now, steady)
  }

  // Unless it's passed over, a shot that's late or at risk, and has work ready, never waits for one
  // that's due later or not at all.
  claim every name, tracked in was.shots {
    if result is some(render)
        and was.has_ready_work(name, computer, now, steady)
        and tracked.shot.details.due is some(due)
        and (due <= now or was.is_at_risk(tracked, now))
        and not was.passes_over(tracked, computer, now, steady) {
      was.shots[render.shot_name].shot.details.due is some(chosen_due) and chosen_due <= due
    }
  }

  // Even if it's passed over, it never waits for a shot that can wait: the one that's chosen is due
  // by a deadline that's at risk.
  claim every name, tracked in was.shots {
    if result is some(render)
        and was.has_ready_work(name, computer, now, steady)
        and was.is_at_risk(tracked, now) {
      was.shots[render.shot_name].shot.details.due is some(chosen_due)
        and any _, other in was.shots {
          was.is_at_risk(other, now) and other.shot.details.due is some(due) and chosen_due <= due
        }
    }
  }

  // No earlier pass has work left in the render's shot, and if none is at risk, no shot has work
  // that ranks above it.
  claim if result is some(render) {
    (task, shot) = (render.task(), was.shots[render.shot_name].shot)
    was.has_reached(render.shot_name, task.pass(shot), computer, steady)
      and if every _, tracked in was.shots { not was.is_at_risk(tracked, now) } {
        every name, _ in was.shots {
          was.has_nothing_above(name, task.standing(shot), computer, steady)
        }
      }
  }

  // It notes that the computer is on that render, and changes nothing else.
  claim identical(self, Schedule { ..was, running: @running })
  claim every other: Text {
    @running.get(other)
      == if other == computer and result is not none { result } else { was.running.get(other) }
  }

  if not @is_free(computer) { return none }
  at_risk = @at_risk(now)
  candidates = @ready(computer, at_risk, proof_only(now), steady)
  offers = candidates.map(next => next.offer)
  chosen = candidates[try deadlines.choose(offers, at_risk.values(), @capacity(), now)]
  spec is_calm = every _, tracked in @shots { not @is_at_risk(tracked, now) }
  prove if is_calm { at_risk.values().is_empty() } by {
    if at_risk.keys().first() is some(name) { prove at_risk.has(name) and @shots.has(name) }
  }

  prove if is_calm {
    every next in candidates { Int(chosen.offer.pass) <= Int(next.offer.pass) }
  }

  prove if is_calm {
    every name, _ in @shots {
      @has_nothing_above(name, chosen.offer.pass, computer, steady)
    }
  }

  // What `choose` says of the offers holds of their shots.
  spec (risky, capacity) = (at_risk.values(), @capacity())
  prove every due in risky { deadlines.is_at_risk(due, @loads(), capacity, now) }
  prove every next in candidates { @shots[next.render.shot_name].load is not none }
  prove every next in candidates {
    (next.offer.due is some(due) and risky.has(due))
      == @is_at_risk(@shots[next.render.shot_name], now)
  }

  prove every next in candidates {
    deadlines.is_passed_over(next.offer, offers, risky, capacity, now)
      == @passes_over(@shots[next.render.shot_name], computer, now, steady)
  }

  @running[computer] = chosen.render
  chosen.render
}

// Frees the computer once its render has ended.
pub fn Schedule.release(edit self, computer: Str, outcome: Outcome, steady: MonotonicTime) {
  claim every other: Text {
    @running.get(other) == if other == computer { none } else { (old @running).get(other) }
  }

  // Only a failure holds work back, and only from that computer and in that shot.
  claim every name: Text, task: Task, other: Text, later: MonotonicTime {
    if @is_set_back(name, task, other, later)
        and not (old self).is_set_back(name, task, other, later) {
      outcome is :failed(_)
        and other == computer
        and (old @running).get(computer)?.shot_name == name
    }
  }

  claim every name: Text, task: Task, other: Text, later: MonotonicTime {
    if @is_held(name, task, other, later) and not (old self).is_held(name, task, other, later) {
      outcome is :failed(_)
        and other == computer
        and (old @running).get(computer)?.shot_name == name
    }
  }

  ended = @running.swap_remove(computer) else panic("only a busy computer is released")
  edit tracked = @shots.get(ended.shot_name) else return

  // What happened to an earlier version says nothing about the latest.
  if (tracked.shot.id, tracked.shot.version) != (ended.job.shot_id, ended.job.version) { return }
  edit history = tracked.setbacks.get_or_insert(computer, Setbacks.new())
  match outcome {
    :succeeded => history.note_success()
    :failed(ran) => history.note_failure(ended.task(), ran, steady)
    :canceled => {}
  }
}
