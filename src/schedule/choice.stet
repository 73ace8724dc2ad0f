// Which render a free computer is given. That's decided in three steps:
//
// 1. `candidate`: each shot puts forward one render. That's its task of the earliest `Pass`, or
//    else a final to join, or else a retry that's held back.
// 2. `contenders`: only the candidates of the best `Tier` stay in.
// 3. `deadlines.choose` picks one of those, by its deadline and its pass across shots.
//
// `start_next` takes those steps, and its claims are the rules that a user relies on. Their terms
// are defined in terms.stet.
part of schedule

// A computer may join a final if it's this many times as fast as those that are on it.
const join_factor = 2

// A computer takes a render of one tier only if no shot has one of an earlier tier for it.
type Tier =
  | first       // a task that isn't held back, or a join in a shot at risk
  | spare_join  // a join in any other shot
  | held_retry

// What a shot would give a free computer.
data Candidate { render: Render, offer: Offer, tier: Tier }

// Gives the computer its next render, unless it's off or busy, or there's nothing for it to do.
pub fn Schedule.start_next(
  edit self,
  computer: Str,
  now: Moment,
  steady: MonotonicTime,
) -> Render? {
  spec was = old self

  // A computer that's on gets one render at a time, and is never left idle while a shot has work
  // for it, or a final that it may join. One that's off gets none.
  claim if result is some(render) {
    was.is_free(computer) and was.can_start(render, computer, steady)
  } else {
    not was.is_free(computer) or every name, _ in was.shots {
      not was.has_work(name, computer, steady) and not was.has_join(name, computer, steady)
    }
  }

  // A retry that's held back is started only if there's no other work, and nothing to join.
  claim if result is some(render)
      and was.is_held(render.shot_name, render.task(), computer, steady) {
    was.has_only_held_retries(computer, steady)
  }

  // Joining comes last in its shot, and after every other shot's work unless it's at risk.
  claim if result is some(render) and was.is_under_way(render.shot_name, render.task()) {
    not was.has_unheld_task(render.shot_name, computer, steady)
      and (was.is_at_risk(was.shots[render.shot_name], now)
        or was.has_no_first_tier_work(computer, now, steady))
  }

  // Within a shot, it joins the slowest first.
  claim if result is some(render) and was.is_under_way(render.shot_name, render.task()) {
    was.is_slowest_join(render.shot_name, render.task(), computer, steady)
  }

  // Among equal computers, no work is ever done twice.
  claim if result is some(render)
      and every other, _ in was.running { was.speed_of(other) == was.speed_of(computer) } {
    not was.is_under_way(render.shot_name, render.task())
  }

  // No computer goes to a lost deadline while it could help a smaller shot to meet one.
  claim if result is some(render) {
    not was.passes_over(was.shots[render.shot_name], computer, now, steady)
  }

  // Unless it's passed over, a shot that's late or at risk, and is a contender, never waits for one
  // that's due later or not at all.
  claim every name, tracked in was.shots {
    if result is some(render)
        and was.is_contender(name, computer, now, steady)
        and tracked.shot.details.due is some(due)
        and (due <= now or was.is_at_risk(tracked, now))
        and not was.passes_over(tracked, computer, now, steady) {
      was.shots[render.shot_name].shot.details.due is some(chosen_due) and chosen_due <= due
    }
  }

  // Even if it's passed over, it never waits for a shot that can wait: the one that's chosen is due
  // by a deadline that's at risk.
  claim every name, tracked in was.shots {
    if result is some(render)
        and was.is_contender(name, computer, now, steady)
        and was.is_at_risk(tracked, now) {
      was.shots[render.shot_name].shot.details.due is some(chosen_due)
        and any _, other in was.shots {
          was.is_at_risk(other, now) and other.shot.details.due is some(due) and chosen_due <= due
        }
    }
  }

  // No earlier pass has work left in the render's shot, and if none is at risk, none has in any
  // shot, going by the passes across shots.
  claim if result is some(render) {
    (task, shot) = (render.task(), was.shots[render.shot_name].shot)
    was.has_reached(render.shot_name, task.pass(shot), :within_shot, computer, steady)
      and if every _, tracked in was.shots { not was.is_at_risk(tracked, now) } {
        every name, _ in was.shots {
          was.has_reached(name, task.pass_across_shots(shot), :across_shots, computer, steady)
        }
      }
  }

  // It notes that the computer is on that render, and changes nothing else.
  claim identical(self, Schedule { ..was, running: @running })
  claim every other: Text {
    @running.get(other)
      == if other == computer and result is not none { result } else { was.running.get(other) }
  }

  if not @is_free(computer) { return none }
  at_risk = @at_risk(now)
  contenders = @contenders(computer, at_risk, proof_only(now), steady)
  offers = contenders.map(next => next.offer)
  chosen = contenders[try deadlines.choose(offers, at_risk.values(), @capacity(), now)]

  // These steps are only for the proof. With no shot at risk, the earliest pass was chosen.
  spec is_calm = every _, tracked in @shots { not @is_at_risk(tracked, now) }
  prove if is_calm { at_risk.values().is_empty() } by {
    if at_risk.keys().first() is some(name) { prove at_risk.has(name) and @shots.has(name) }
  }

  prove if is_calm {
    every next in contenders {
      Int(chosen.offer.pass_across_shots) <= Int(next.offer.pass_across_shots)
    }
  }

  prove if is_calm {
    every name, _ in @shots {
      @has_reached(name, chosen.offer.pass_across_shots, :across_shots, computer, steady)
    }
  }

  // What `choose` says of the offers holds of their shots.
  spec (risky, capacity) = (at_risk.values(), @capacity())
  prove every due in risky { deadlines.is_at_risk(due, @loads(), capacity, now) }
  prove every next in contenders { @shots[next.render.shot_name].load is not none }
  prove every next in contenders {
    (next.offer.due is some(due) and risky.has(due))
      == @is_at_risk(@shots[next.render.shot_name], now)
  }

  prove every next in contenders {
    deadlines.is_passed_over(next.offer, offers, risky, capacity, now)
      == @passes_over(@shots[next.render.shot_name], computer, now, steady)
  }

  @running[computer] = chosen.render
  chosen.render
}

fn Schedule.is_free(self, computer: Str) -> Bool {
  claim result == (@settings.of(computer).is_on and not @running.has(computer))

  @settings.of(computer).is_on and not @running.has(computer)
}

// The candidates of the earliest tier that has any.
fn Schedule.contenders(
  self,
  computer: Str,
  at_risk: Map<Text, Moment>,
  now: ProofOnly<Moment>,
  steady: MonotonicTime,
) -> List<Candidate> {
  proved require every name, tracked in @shots { at_risk.has(name) == @is_at_risk(tracked, now) }
  claim every next in result {
    @is_right_candidate(next, computer, at_risk.has(next.render.shot_name), steady)
      and @is_contender(next.render.shot_name, computer, now, steady)
  }

  claim every name, _ in @shots {
    if @is_contender(name, computer, now, steady) {
      any next in result { next.render.shot_name == name }
    }
  }

  var candidates = @candidates(computer, at_risk, steady)
  earliest = candidates.min_by(next => Int(next.tier))?.tier
  candidates.retain(next => next.tier == earliest)
  candidates
}

fn Schedule.candidates(
  self,
  computer: Str,
  at_risk: Map<Text, Moment>,
  steady: MonotonicTime,
) -> List<Candidate> {
  claim every next in result {
    @is_right_candidate(next, computer, at_risk.has(next.render.shot_name), steady)
  }

  claim every name, _ in @shots {
    if @has_work(name, computer, steady) or @has_join(name, computer, steady) {
      any next in result { next.render.shot_name == name }
    }
  }

  @shots.filter_map((name, _) => @candidate(name, computer, at_risk.has(name), steady))
}

fn Schedule.candidate(
  self,
  name: Str,
  computer: Str,
  is_at_risk: Bool,
  steady: MonotonicTime,
) -> Candidate? {
  claim if result is some(next) {
    next.render.shot_name == name and @is_right_candidate(next, computer, is_at_risk, steady)
  } else {
    not @has_work(name, computer, steady) and not @has_join(name, computer, steady)
  }

  tracked = try @shots.get(name)
  load = try tracked.load
  shot = tracked.shot
  history = tracked.setbacks.get(computer) else Setbacks.new()
  open = history.next_task(shot, @under_way(name), steady)
  (task, tier) = if open is some(own) and not history.holds_back(own, steady) {
    (own, Tier.first)
  } else if @final_to_join(name, computer, steady) is some(joined) {
    (joined, if is_at_risk { Tier.first } else { Tier.spare_join })
  } else {
    (try open, Tier.held_retry)
  }

  job = Job { shot_id: shot.id, version: shot.version, frame: task.frame, quality: task.quality }
  Candidate {
    render: Render { shot_name: name, job, speed: @speed_of(computer) },
    offer: Offer {
      due: shot.details.due,
      pass_across_shots: task.pass_across_shots(shot),
      work_left: load.estimate.work,
    },
    tier,
  }
}

fn Schedule.under_way(self, name: Str) -> Set<Task> {
  claim every task: Task { result.has(task) == @is_under_way(name, task) }

  Set.of(@running.filter_map((_, render) => {
    if render.shot_name == name and @is_wanted(render) { render.task() } else { none }
  }))
}

// The slowest of the shot's finals that the computer may join.
fn Schedule.final_to_join(self, name: Str, computer: Str, steady: MonotonicTime) -> Task? {
  claim if result is some(task) {
    @can_join(name, task, computer, steady) and @is_slowest_join(name, task, computer, steady)
  } else {
    not @has_join(name, computer, steady)
  }

  @under_way(name)
    .keys()
    .filter(task => @may_join(name, task, computer, steady))
    .min_by(task => (@pace(name, task) else panic("it's under way"), task.frame))
}

fn Schedule.may_join(self, name: Str, task: Task, computer: Str, steady: MonotonicTime) -> Bool {
  claim result == @can_join(name, task, computer, steady)

  tracked = @shots.get(name) else return false
  pace = @pace(name, task) else return false
  task.quality is :final
    and @speed_of(computer) >= pace * join_factor
    and tracked.load is not none
    and tracked.setbacks.get(computer)?.allows_joining(task, steady) != false
}

// The speed of the fastest computer that's on the task.
fn Schedule.pace(self, name: Str, task: Task) -> Speed? {
  claim every other, render in @running {
    if @is_on(render, name, task) { result is some(fastest) and fastest >= @speed_of(other) }
  }

  claim if result is some(fastest) {
    any other, render in @running { @is_on(render, name, task) and @speed_of(other) == fastest }
  }

  speeds = @running.filter_map((other, render) => {
    is_on_it = render.shot_name == name and render.task() == task and @is_wanted(render)
    if is_on_it { @speed_of(other) } else { none }
  })

  speeds.max()
}
