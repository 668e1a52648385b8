// Calls the old Python planner, legacy/old_planner.py. legacy.py answers the port.
import glue
import system
import tasks
import ./days { Courier, Day, Estimate, Site }
import ./kiosks { Kiosk }
import ./plans { Plan, Refusal }

// `kiosk` is a position in the list of kiosks. A delivery's amount is negative.
pub data Visit { kiosk: Size, amount: Int }

pub data Answer { estimates: List<Estimate>, visits: List<Visit> }

pub port OldPlanner {
  // It only computes, and its time grows with the number of kiosks, so there's no deadline.
  plan(kiosks: [Kiosk], courier: Courier) readonly within forever
    -> ok(Answer) | failed(glue.LibraryError)
}

pub type BadAnswer =
  | raised(glue.LibraryError)
  | no_answer
  | wrong_estimate_count
  | bad_stop(number: Int, refusal: Refusal)

BadAnswer is Shown {
  fn text(self) -> LogLine {
    match self {
      :raised(error) => "the old planner failed: {system.unquoted_line(error.message)}"
      :no_answer => "the old planner gave no usable answer"
      :wrong_estimate_count => "the old planner didn't give one estimate for each kiosk"
      :bad_stop(number, refusal) => "the old planner's stop {number} is wrong: {refusal.message}"
    }
  }
}

// The plan has just the answer's estimates and stops, in the same order.
pub spec fn follows(plan: Plan, answer: Answer) -> Bool {
  plan.day.sites.size == answer.estimates.size
    and plan.stops.size == answer.visits.size
    and every at, site in plan.day.sites { site.figure == answer.estimates[at] }
    and every at, stop in plan.stops {
      stop.site == answer.visits[at].kiosk and stop.amount == answer.visits[at].amount
    }
}

// Returns the old planner's plan, whose day has its estimates.
pub fn old_plan(kiosks: [Kiosk], courier: Courier) -> Plan {
  claim if succeeds {
    identical(result.day.courier, courier) and result.day.sites.size == kiosks.size
  }

  claim if succeeds { result.day.shift is none and result.day.unit == 1 }

  claim if succeeds {
    every at, site in result.day.sites { identical(site.kiosk, kiosks[at]) }
  }

  // The Python is asked once, about these kiosks and this courier.
  claim OldPlanner.plan.calls.size <= 1
  claim if succeeds { OldPlanner.plan.calls.size == 1 }
  claim before OldPlanner.plan(asked_kiosks, asked_courier) {
    identical(asked_kiosks, kiosks) and identical(asked_courier, courier)
  }

  claim if succeeds {
    any OldPlanner.plan returned reply { reply is :ok(given) and follows(result, given) }
  }

  // The call panics if Python's process ends, or if its answer has the wrong types.
  outcome = tasks.isolated(() => OldPlanner.plan(kiosks, courier)) catch tasks.StopReport(_) {
    fail BadAnswer.no_answer
  }

  if outcome is :failed(error) { fail BadAnswer.raised(error) }
  :ok(answer) = outcome else fail BadAnswer.no_answer
  if answer.estimates.size != kiosks.size { fail BadAnswer.wrong_estimate_count }

  sites =
    List.filled_by(kiosks.size, at => Site { kiosk: kiosks[at], figure: answer.estimates[at] })
  var plan = Plan.new(Frozen.of(Day { courier, sites }))
  for at, visit in answer.visits {
    invariant plan.stops.size == at
    invariant every made, stop in plan.stops {
      stop.site == answer.visits[made].kiosk and stop.amount == answer.visits[made].amount
    }

    // Nothing is proved about Python, so each of its stops is checked.
    if plan.refusal(visit.kiosk, visit.amount) is some(refusal) {
      fail BadAnswer.bad_stop(at + 1, refusal)
    }

    plan.add_stop(visit.kiosk, visit.amount)
  }

  plan
}
