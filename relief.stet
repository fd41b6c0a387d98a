// Ranks the ways to cover a vacant ambulance shift, and explains each person's place.

import ./src/availability { Candidate, Reason, as_candidate, obstacle }
import ./src/calls { Call, CallOrder, Skip, Step }
import ./src/ranking { sort_calls }
import ./src/request { Request }
import ./src/roster { Problem, Roster }

// Returns whom to call, in order, and why each other person is skipped.
export fn call_order(request: Request) -> CallOrder fails Problem {
  roster = Roster(request)
  var calls = List<Call>(), skipped = List<Skip>()
  for person in 0..request.people.size {
    call = call_for(roster, person) catch reason {
      skipped.push(Skip { person, reason })
      continue
    }

    calls.push(call)
  }

  sort_calls(edit calls, request, roster.vacant)
  CallOrder { calls, skipped }
}

fn call_for(roster: Roster, person: Size) -> Call fails Reason {
  candidate = as_candidate(roster, person)
  period = roster.request.vacancy.period
  if obstacle(roster.request, person, roster.vacant, period) is some(reason) { fail reason }

  step = Step { person, source: candidate.source, to: roster.vacant, period }
  match candidate.source {
    :spare(_) => Call { person, way: :spare, steps: [step] }
    :off_duty => Call { person, way: :overtime, steps: [step] }
    :seat(_) => fail :no_backfill
  }
}
