// The terms that the schedule's claims are written in. None of this runs. It's kept apart from the
// code that it checks, however alike they look, so that one slip can't change both.
part of schedule

// This is what `at_risk` works out for all the shots at once.
fn Schedule.is_at_risk(self, tracked: Tracked, now: Moment) -> Bool {
  tracked.load is not none
    and deadlines.is_at_risk(tracked.shot.details.due, @loads(), @capacity(), now)
}

// Whether the render is of this task, and its picture would be kept.
spec fn Schedule.is_on(self, render: Render, name: Str, task: Task) -> Bool {
  render.shot_name == name
    and render.job.frame == task.frame
    and render.job.quality == task.quality
    and not render.is_recalled
    and @shots.get(name) is some(tracked)
    and tracked.shot.wants(render.job)
}

spec fn Schedule.is_under_way(self, name: Str, task: Task) -> Bool {
  any _, render in @running { @is_on(render, name, task) }
}

// Whether the shot has this task for the computer: it's needed, no other computer is on it, the
// shot isn't paused, and the computer isn't resting from a failure at it.
spec fn Schedule.has_task(
  self,
  name: Str,
  task: Task,
  computer: Str,
  steady: MonotonicTime,
) -> Bool {
  @shots.get(name) is some(tracked)
    and task.is_needed(tracked.shot)
    and not @is_under_way(name, task)
    and not tracked.is_paused
    and not (tracked.setbacks.get(computer) is some(history) and history.is_resting(steady))
}

// Whether it has any task for the computer, even one that's held back. Joining doesn't count.
spec fn Schedule.has_work(self, name: Str, computer: Str, steady: MonotonicTime) -> Bool {
  any task: Task { @has_task(name, task, computer, steady) }
}

// Whether the task is a retry that the computer is holding back.
spec fn Schedule.is_held(
  self,
  name: Str,
  task: Task,
  computer: Str,
  steady: MonotonicTime,
) -> Bool {
  @shots.get(name) is some(tracked)
    and tracked.setbacks.get(computer) is some(history)
    and history.has_failed(task)
    and history.is_holding(steady)
}

spec fn Schedule.has_unheld_task(self, name: Str, computer: Str, steady: MonotonicTime) -> Bool {
  any task: Task {
    @has_task(name, task, computer, steady) and not @is_held(name, task, computer, steady)
  }
}

// Whether the task has failed on the computer, or the computer is resting from the shot.
spec fn Schedule.is_set_back(
  self,
  name: Str,
  task: Task,
  computer: Str,
  steady: MonotonicTime,
) -> Bool {
  @shots.get(name) is some(tracked)
    and tracked.setbacks.get(computer) is some(history)
    and (history.has_failed(task) or history.is_resting(steady))
}

// Whether the computer may join those that are on this task.
spec fn Schedule.can_join(
  self,
  name: Str,
  task: Task,
  computer: Str,
  steady: MonotonicTime,
) -> Bool {
  task.quality is :final
    and @is_under_way(name, task)
    and @outpaces(computer, name, task)
    and @shots.get(name) is some(tracked)
    and not tracked.is_paused
    and not (tracked.setbacks.get(computer) is some(history)
      and (history.is_resting(steady) or history.has_failed(task)))
}

// Whether the computer is at least twice as fast as every one that's on the task.
spec fn Schedule.outpaces(self, computer: Str, name: Str, task: Task) -> Bool {
  every other, render in @running {
    if @is_on(render, name, task) { @speed_of(computer) >= 2 * @speed_of(other) }
  }
}

spec fn Schedule.has_join(self, name: Str, computer: Str, steady: MonotonicTime) -> Bool {
  any task: Task { @can_join(name, task, computer, steady) }
}

// Whether no other final that the computer may join in the shot is going more slowly.
spec fn Schedule.is_slowest_join(
  self,
  name: Str,
  task: Task,
  computer: Str,
  steady: MonotonicTime,
) -> Bool {
  every other: Task {
    if @can_join(name, other, computer, steady) {
      @pace(name, task) is some(its) and @pace(name, other) is some(others) and its <= others
    }
  }
}

// Whether the shot has a task for the computer that isn't held back, or is at risk and has a final
// for it to join.
spec fn Schedule.has_first_tier_work(
  self,
  name: Str,
  computer: Str,
  now: Moment,
  steady: MonotonicTime,
) -> Bool {
  @has_unheld_task(name, computer, steady)
    or (@has_join(name, computer, steady)
      and @shots.get(name) is some(tracked)
      and @is_at_risk(tracked, now))
}

spec fn Schedule.has_no_first_tier_work(
  self,
  computer: Str,
  now: Moment,
  steady: MonotonicTime,
) -> Bool {
  every name, _ in @shots { not @has_first_tier_work(name, computer, now, steady) }
}

// Whether all the shots together have nothing for the computer but retries that are held back.
spec fn Schedule.has_only_held_retries(self, computer: Str, steady: MonotonicTime) -> Bool {
  every name, _ in @shots {
    not @has_unheld_task(name, computer, steady) and not @has_join(name, computer, steady)
  }
}

// Whether the shot has something for the computer, and no shot has anything of an earlier tier.
spec fn Schedule.is_contender(
  self,
  name: Str,
  computer: Str,
  now: Moment,
  steady: MonotonicTime,
) -> Bool {
  @has_first_tier_work(name, computer, now, steady)
    or (@has_join(name, computer, steady) and @has_no_first_tier_work(computer, now, steady))
    or (@has_work(name, computer, steady) and @has_only_held_retries(computer, steady))
}

spec fn Tracked.work_left(self) -> Duration { @load?.estimate.work else 0s }

// Whether the shot is late, or would be even if it had every computer that's counted on.
spec fn Schedule.is_out_of_reach(self, tracked: Tracked, now: Moment) -> Bool {
  tracked.shot.details.due is some(due)
    and (due <= now or @capacity().time_together(tracked.work_left()) > due - now)
}

// Whether the shot is out of reach, while the computer could help a smaller one to be in time.
spec fn Schedule.passes_over(
  self,
  tracked: Tracked,
  computer: Str,
  now: Moment,
  steady: MonotonicTime,
) -> Bool {
  @is_out_of_reach(tracked, now) and any name, other in @shots {
    @is_contender(name, computer, now, steady)
      and @is_at_risk(other, now)
      and not @is_out_of_reach(other, now)
      and other.work_left() < tracked.work_left()
  }
}

// Which of its two passes a task is compared by.
type Scope = within_shot | across_shots

// Whether the shot has no task for the computer in an earlier pass, but for those that failed
// there.
spec fn Schedule.has_reached(
  self,
  name: Str,
  pass: Pass,
  scope: Scope,
  computer: Str,
  steady: MonotonicTime,
) -> Bool {
  every task: Task {
    if @has_task(name, task, computer, steady) and @shots.get(name) is some(tracked) {
      its = match scope {
        :within_shot => task.pass(tracked.shot)
        :across_shots => task.pass_across_shots(tracked.shot)
      }

      Int(pass) <= Int(its)
        or (tracked.setbacks.get(computer) is some(history) and history.has_failed(task))
    }
  }
}

// Whether the render is one that its shot has for the computer or lets it join, from the shot's
// latest version.
spec fn Schedule.can_start(self, render: Render, computer: Str, steady: MonotonicTime) -> Bool {
  (@has_task(render.shot_name, render.task(), computer, steady)
      or @can_join(render.shot_name, render.task(), computer, steady))
    and @shots.get(render.shot_name) is some(tracked)
    and render.job.shot_id == tracked.shot.id
    and render.job.version == tracked.shot.version
    and render.speed == @speed_of(computer)
    and not render.is_recalled
}

// Whether this is the candidate that its shot should put forward.
spec fn Schedule.is_right_candidate(
  self,
  next: Candidate,
  computer: Str,
  is_at_risk: Bool,
  steady: MonotonicTime,
) -> Bool {
  @can_start(next.render, computer, steady)
    and @is_first_in_shot(next.render, computer, steady)
    and @has_right_offer(next)
    and @has_right_tier(next, computer, is_at_risk, steady)
}

// Whether the render's shot has nothing that the computer should do before it.
spec fn Schedule.is_first_in_shot(
  self,
  render: Render,
  computer: Str,
  steady: MonotonicTime,
) -> Bool {
  (name, task) = (render.shot_name, render.task())
  is_join = @is_under_way(name, task)
  @shots.get(name) is some(tracked)
    // No earlier pass has work left.
    and @has_reached(name, task.pass(tracked.shot), :within_shot, computer, steady)
    and @has_reached(name, task.pass_across_shots(tracked.shot), :across_shots, computer, steady)
    // It joins exactly when it can and any tasks are held back, and then it joins the slowest.
    and is_join
      == (@has_join(name, computer, steady) and not @has_unheld_task(name, computer, steady))
    and (not is_join or @is_slowest_join(name, task, computer, steady))
}

// Whether the offer tells `deadlines.choose` the truth about the render and its shot.
spec fn Schedule.has_right_offer(self, next: Candidate) -> Bool {
  @shots.get(next.render.shot_name) is some(tracked)
    and next.offer.due == tracked.shot.details.due
    and next.offer.pass_across_shots == next.render.task().pass_across_shots(tracked.shot)
    and next.offer.work_left == tracked.work_left()
}

// Whether the tier is the best that the shot has for the computer, and is the render's own.
spec fn Schedule.has_right_tier(
  self,
  next: Candidate,
  computer: Str,
  is_at_risk: Bool,
  steady: MonotonicTime,
) -> Bool {
  name = next.render.shot_name
  has_task = @has_unheld_task(name, computer, steady)
  has_join = @has_join(name, computer, steady)
  (next.tier is :first) == (has_task or (has_join and is_at_risk))
    and (next.tier is :held_retry) == (not has_task and not has_join)
    and (next.tier is :held_retry) == @is_held(name, next.render.task(), computer, steady)
}
