// The worker's loop, which follows the submissions and keeps the computers busy.
import io
import system { unquoted_line }
import tasks
import ./computers { Roster, standard_time }
import ./farm { Farm, Saved }
import ./renderer { Ended, Renderer }
import ./schedule { Outcome, Render, Schedule }
import ./shot { Shot }

// It polls, since a watch doesn't see what another computer writes to a shared drive.
const poll_interval = 1s

// A picture that's removed or turns up doesn't change its shot's record, so every shot is read in
// full this often. With the wait for the next poll, that's within a minute.
const full_check_interval = 58s

pub data AlreadyRunning {}

pub AlreadyRunning is Shown {
  fn text(self) -> LogLine { "another worker is using this farm" }
}

// What the worker knows of a shot, besides what the schedule does. It outlasts the shot's removal,
// so that a shot that's moved away and back doesn't repeat its news.
data Followed {
  // As it was when the schedule last heard of it. It's none while the schedule has no such shot.
  record: List<u8>? = none,
  // The latest, while it can't be read or saved, so that each is logged only once.
  error: Text? = none,
  // A picture couldn't be added to it, so it's paused until a trial save works.
  needs_trial_save: Bool = false,
  // It turned a picture down, perhaps for a final that has turned up. Unless it's read again, that
  // frame would be rendered again and again.
  has_refused_picture: Bool = false,
  // The deadline that it was last warned about. A favored shot catches up and falls back again and
  // again, which isn't news.
  warned_about: Moment? = none,
}

type Worker {
  farm: Farm,
  plan: Schedule,
  renderer: Renderer,
  shots: Map<Text, Followed> = Map(),
  settings_error: Text? = none,  // the latest, while they can't be read
  roster: Roster? = none,        // the last one that it tried to save
}

fn Worker.followed(edit self, name: Str) -> edit Followed {
  @shots.get_or_insert(name, Followed {})
}

// Works until the task is canceled.
pub fn run(farm: Farm, computers: [Text], setup: renderer.Setup) {
  _lock = farm.lock_for_worker() catch io.Error { reason: :busy, .. } { fail AlreadyRunning {} }

  var worker = Worker {
    farm,
    plan: Schedule.new(computers),
    renderer: Renderer.new(setup, farm.renders_folder(), farm.logs_folder()),
  }

  worker.work() catch e {
    worker.renderer.stop_all()

    // Canceling the task also makes its file calls fail, which isn't worth reporting.
    if not tasks.is_canceled() { fail e }
  }

  worker.renderer.stop_all()
}

fn Worker.work(edit self) {
  // A render is canceled only when the schedule no longer wants it.
  claim before Renderer.cancel(_, computer) {
    last Schedule.is_wanted(plan, render) returned false and plan.running.get(computer) == render
  }

  // Each render that's started is the one that the schedule chose for that computer.
  claim before Renderer.start(_, computer, _, job) {
    last Schedule.start_next(_, asked, _, _) returned some(render)
      and asked == computer
      and render.job == job
  }

  // No render starts on a computer that the saved settings have off, as they were last read.
  claim before Renderer.start(_, computer, _, _) {
    last Farm.settings returned settings and settings.of(computer).is_on
  }

  // Deadlines are judged by the time that it is.
  claim before Schedule.start_next(_, _, now, _) {
    last Clock.now returned latest and now == latest
  }

  // The log calls a shot finished only if its record does.
  claim before log_finished(_, shot) { shot.is_finished() }

  var next_full_check = Clock.monotonic()
  while not tasks.is_canceled() {
    is_full_check = Clock.monotonic() >= next_full_check
    if is_full_check { next_full_check = Clock.monotonic() + full_check_interval }
    @follow_shots(is_full_check)
    @direct_computers()
    @warn_of_deadlines()
    @save_roster(is_full_check)
    for ended in @renderer.wait(poll_interval) { @finish_render(ended) }
  }
}

fn Worker.follow_shots(edit self, is_full_check: Bool) {
  // A shared drive may be away for a while, and one shot's trouble mustn't stop the others.
  listed = @farm.shot_names() catch e {
    if is_full_check { Log.line("can't look for new shots: {e}") }
    []
  }

  tracked = @shots.filter_map((name, shot) => if shot.record is none { none } else { copy name })
  for name in Set.of(listed + tracked) {
    {
      if is_full_check or @may_be_stale(name) { @reread(name) }
      @check_saving(name)
    } catch e {
      if tasks.is_canceled() { return }
      @plan.pause(name)
      is_new = replace(edit @followed(name).error, "{e}") != "{e}"
      if is_new { Log.line("{unquoted_line(name)}: paused: {e}") }
      continue
    }

    if @followed(name).error.take() is not none { Log.line("{unquoted_line(name)}: resumed") }
  }
}

// Whether there's any sign that the schedule has the shot wrong.
fn Worker.may_be_stale(self, name: Str) -> Bool {
  known = @shots.get(name) else return @farm.record(name) is not none
  known.has_refused_picture or known.error is not none or @farm.record(name) != known.record
}

fn Worker.reread(edit self, name: Str) {
  @followed(name).has_refused_picture = false
  if @farm.refresh(name, @plan.versions_in_use(name)) is some(saved) {
    @adopt(name, saved)
  } else if @followed(name).record.take() is not none {
    @plan.forget(name)
    Log.line("{unquoted_line(name)}: removed")
  }
}

fn Worker.check_saving(edit self, name: Str) {
  if not @followed(name).needs_trial_save { return }
  @farm.try_saving(name)
  @followed(name).needs_trial_save = false
}

fn Worker.adopt(edit self, name: Str, take saved: Saved) {
  Saved { shot: latest, record } = take saved
  if @followed(name).record != record and latest.is_finished() { log_finished(name, latest) }
  @followed(name).record = record
  @plan.track(name, latest)
}

// Cancels the renders that aren't wanted, and gives the free computers their next ones.
fn Worker.direct_computers(edit self) {
  settings_lock = @follow_settings()
  @cancel_unwanted()

  // While the settings can't be read, any computer may be one that's been switched off.
  if settings_lock is none { return }
  for computer in @plan.fastest_first() { @start_render(computer) }
}

fn Worker.cancel_unwanted(edit self) {
  // It misses none, however many computers are on a frame.
  claim every computer, render in (old self).plan.running {
    (old self).plan.is_wanted(render)
      or any Renderer.cancel(_, canceled) returned _ { canceled == computer }
  }

  for computer, render in @plan.running {
    if not @plan.is_wanted(render) { @renderer.cancel(computer) }
  }
}

// Returns the lock that keeps the settings as they were read, or none if they couldn't be.
fn Worker.follow_settings(edit self) -> io.Lock? {
  (lock, settings) = (@farm.lock_settings(), @farm.settings()) catch e {
    is_new = replace(edit @settings_error, "{e}") != "{e}"
    if is_new and not tasks.is_canceled() { Log.line("no render can start: {e}") }
    return none
  }

  if @settings_error.take() is not none { Log.line("renders can start again") }
  @plan.configure(settings)
  lock
}

fn Worker.warn_of_deadlines(edit self) {
  for name, due in @plan.at_risk(Clock.now()) {
    if replace(edit @followed(name).warned_about, due) != due {
      Log.line("{unquoted_line(name)}: at risk of missing its deadline")
    }
  }
}

// A full check saves it even if it hasn't changed, in case the last save failed.
fn Worker.save_roster(edit self, is_full_check: Bool) {
  roster = @plan.roster()
  if replace(edit @roster, roster) != roster or is_full_check {
    @farm.save_roster(roster) catch e { Log.line("status may misjudge the deadlines: {e}") }
  }
}

fn Worker.start_render(edit self, computer: Str) {
  render = @plan.start_next(computer, Clock.now(), Clock.monotonic()) else return
  latest = @plan.get(render.shot_name) else panic("a render is of a tracked shot")
  @renderer.start(computer, @farm.scene_file(render.shot_name, latest), render.job) catch e {
    log_render(render, computer, "didn't start: {e}")
    @plan.release(computer, :failed(0s), Clock.monotonic())
  }
}

fn Worker.finish_render(edit self, ended: Ended) {
  render = copy @plan.running[ended.computer]
  outcome: Outcome = match ended.ending {
    :rendered => @keep_picture(render, ended)
    :canceled => {
      log_render(render, ended.computer, "canceled")
      :canceled
    }
    :failed(reason) => {
      log_render(render, ended.computer, "failed: {reason}")
      :failed(ended.took)
    }
  }

  @plan.release(ended.computer, outcome, Clock.monotonic())
  @renderer.clean_up(ended) catch e { log_render(render, ended.computer, "wasn't cleaned up: {e}") }
}

fn Worker.keep_picture(edit self, render: Render, ended: Ended) -> Outcome {
  claim before Farm.add_picture(_, _, _, cost, _) { cost == ended.took * render.speed / 100 }

  cost = standard_time(ended.took, render.speed)
  added = @farm.add_picture(render.shot_name, render.job, cost, ended.output) catch e {
    log_render(render, ended.computer, "wasn't saved: {e}")
    @followed(render.shot_name).needs_trial_save = true
    return :failed(ended.took)
  }

  if added is some(saved) {
    log_render(render, ended.computer, "took {ended.took.round_up(1ms)}")
    @adopt(render.shot_name, saved)
  } else {
    log_render(render, ended.computer, "came too late")
    @followed(render.shot_name).has_refused_picture = true
  }

  :succeeded
}

fn log_finished(name: Str, shot: Shot) {
  Log.line("{unquoted_line(name)} v{shot.version}: finished")
}

fn log_render(render: Render, computer: Str, news: LogLine) {
  (name, on, job) = (unquoted_line(render.shot_name), unquoted_line(computer), render.job)
  Log.line("{name} v{job.version}: {job.quality} {job.frame} on {on} {news}")
}
