// What the desk gets back. People and crews are given by their positions in the request.

import ./availability { Reason, Source }
import ./request { Period, Place, Request }
import ./rules

// The ways to cover a shift, in the order that they're tried.
pub type Way = spare | moves | extension | overtime | moves_with_overtime

// Who takes a chain's first step: an unextended spare, someone who is extended, or someone off
// duty. The column gives the way of a call that starts so, and goes on to move someone.
pub table Start | way_with_moves: Way {
  spare         | :moves
  extension     | :extension
  overtime      | :moves_with_overtime
}

// One person takes one seat.
pub data Step {
  person: Size,
  source: Source,
  to: Place,
  period: Period,  // The hours in the seat.

  // In time order: the parts of the period outside an extended shift, or for someone off duty the
  // whole call-out, which may end after the period.
  overtime: List<Period>,
}

// One way to cover the vacancy, in which this person takes the vacant seat. That's the last step.
// Each earlier one fills the seat that the next one empties, so they're carried out in order.
pub data Call { person: Size, way: Way, steps: List<Step> }

pub data Skip { person: Size, reason: Reason }

pub data CallOrder {
  calls: List<Call>,
  skipped: List<Skip>,

  // Why each person is called where they are, or skipped, by their position.
  explanations: List<Text>,
}

// ---- For the proofs: every person and seat that's named is in the request ----

pub spec fn is_known_step(request: Request, step: Step) -> Bool {
  step.person < request.people.size and rules.is_seat(request, step.to) and match step.source {
    :spare(at) => at < request.people[step.person].spare_shifts.size
    :seat(place) | :kept_seat(place) => rules.is_seat(request, place)
    :off_duty => true
  }
}

pub spec fn is_known_call(request: Request, call: Call) -> Bool {
  call.person < request.people.size
    and call.steps.size > 0
    and every step in call.steps { is_known_step(request, step) }
}
