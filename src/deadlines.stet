// Which shots are at risk of missing their deadlines, and which shot gets the next computer.
import ./computers { Capacity }
import ./costs { Estimate }
import ./passes { Pass }

// An unfinished shot. One that hasn't been timed yet has an empty estimate.
pub data Load { due: Moment?, estimate: Estimate }

// When all the work that's due by `due` would end, with a quarter added in case the estimates are
// low. It allows for one slow render too, since a computer isn't taken from a render that it has
// begun.
fn expected_end(loads: [Load], due: Moment, capacity: Capacity, now: Moment) -> Moment {
  var work = 0s, longest = 0s
  for load in loads {
    if load.due is some(other) and other <= due { work += load.estimate.work }
    longest = max(longest, load.estimate.longest)
  }

  needed = capacity.time_together(work) + capacity.time_alone(longest)
  now + needed + needed / 4
}

pub fn is_at_risk(due: Moment?, loads: [Load], capacity: Capacity, now: Moment) -> Bool {
  // A shot that's late is at risk whatever the estimates say, and one with no deadline never is.
  claim if due is some(deadline) { result or now < deadline } else { not result }

  deadline = due else return false
  deadline <= now or expected_end(loads, deadline, capacity, now) >= deadline
}

// A shot that has work for a free computer, the pass that its task counts as, and all that the
// shot has left.
pub data Offer { due: Moment?, pass_across_shots: Pass, work_left: Duration }

fn Offer.is_at_risk(self, at_risk: [Moment]) -> Bool { @due is some(due) and at_risk.has(due) }

fn Offer.is_out_of_reach(self, capacity: Capacity, now: Moment) -> Bool {
  @due is some(due) and (due <= now or capacity.time_together(@work_left) > due - now)
}

// Returns the position of the offer to take. `at_risk` has the deadlines that are at risk.
//
// The shots that are due by one of those go first, soonest first. That includes those that are safe
// by themselves, since they'd otherwise be made late for the sake of a shot that's due after them.
// The rest go pass by pass, so that every shot has a preview before any has final pictures.
//
// But a shot that's out of reach is passed over for a smaller one that can still be saved.
pub fn choose(offers: [Offer], at_risk: [Moment], capacity: Capacity, now: Moment) -> Int? {
  claim (result is none) == offers.is_empty()
  claim if result is some(chosen) { 0 <= chosen < offers.size }
  claim if result is some(chosen) {
    not is_passed_over(offers[chosen], offers, at_risk, capacity, now)
  }

  // Unless it's passed over, a shot that's at risk never waits for one that's due later, or has no
  // deadline.
  claim if result is some(chosen) {
    every offer in offers {
      if offer.due is some(due)
          and at_risk.has(due)
          and not is_passed_over(offer, offers, at_risk, capacity, now) {
        offers[chosen].due is some(chosen_due) and chosen_due <= due
      }
    }
  }

  // If nothing is at risk, no shot's preview waits for another shot's later pass.
  claim if result is some(chosen) and at_risk.is_empty() {
    every offer in offers {
      Int(offers[chosen].pass_across_shots) <= Int(offer.pass_across_shots)
    }
  }

  smallest_to_save = offers
    .filter(offer => offer.is_at_risk(at_risk) and not offer.is_out_of_reach(capacity, now))
    .min_by(offer => offer.work_left)
  offers.find_min_by(offer => {
    gives_way = offer.is_out_of_reach(capacity, now)
      and smallest_to_save is some(other)
      and other.work_left < offer.work_left
    (gives_way, offer.sort_key(at_risk))
  })
}

pub spec fn is_passed_over(
  offer: Offer,
  offers: [Offer],
  at_risk: [Moment],
  capacity: Capacity,
  now: Moment,
) -> Bool {
  offer.is_out_of_reach(capacity, now) and any other in offers {
    other.is_at_risk(at_risk)
      and not other.is_out_of_reach(capacity, now)
      and other.work_left < offer.work_left
  }
}

// The urgent offers sort first, by deadline. The rest sort by pass, and then by deadline.
fn Offer.sort_key(self, at_risk: [Moment]) -> (Int, Int, Int) {
  pass = Int(@pass_across_shots)
  due = @due else return (1 + pass, Int.max_value(), pass)
  is_urgent = at_risk.any(deadline => due <= deadline)
  (if is_urgent { 0 } else { 1 + pass }, due.micros(), pass)
}
