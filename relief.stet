// Ranks the ways to cover a vacant ambulance shift, and explains each person's place.

import ./src/availability { Candidate, Reason, Source, as_candidate, obstacle }
import ./src/calls { Call, CallOrder, Skip, Way }
import ./src/chains { Freed, can_lend, free_up }
import ./src/explain { explain_all }
import ./src/ranking { sort_calls }
import ./src/request { Request }
import ./src/roster { Problem, Roster }
import ./src/rules

// Returns whom to call, in order, and why each other person is skipped.
export fn call_order(request: Request) -> CallOrder fails Problem {
  claim succeeds == rules.makes_sense(request)

  roster = Roster(request)
  freed = free_up(roster, all_candidates(roster))
  var calls = List<Call>(), skipped = List<Skip>()
  for person in 0..request.people.size {
    call = call_for(roster, freed, person) catch reason {
      skipped.push(Skip { person, reason })
      continue
    }

    calls.push(call)
  }

  sort_calls(edit calls, request, roster.vacant)
  explanations = explain_all(roster, freed, calls, skipped)
  CallOrder { calls, skipped, explanations }
}

fn all_candidates(roster: Roster) -> List<Candidate> {
  var candidates = List<Candidate>()
  for person in 0..roster.request.people.size {
    candidate = as_candidate(roster, person) catch _ { continue }  // call_for reports why.
    candidates.push(candidate)
  }

  candidates
}

fn call_for(roster: Roster, freed: Map<Size, Freed>, person: Size) -> Call fails Reason {
  candidate = as_candidate(roster, person)
  period = roster.request.vacancy.period
  if obstacle(roster.request, person, roster.vacant, period) is some(reason) { fail reason }

  if candidate.source is :seat(place) and not can_lend(roster, place) { fail :crew_short }

  free = freed.get(person) else fail :no_backfill
  Call { person, way: way_of(candidate.source), steps: free.sent_to(roster.vacant, period) }
}

table way_of(source: Source) -> Way {
  :spare(_) => :spare
  :seat(_)  => :moves
  :off_duty => :overtime
}

// Says what's wrong with a request, for a host that can't print a Problem.
export fn describe_problem(problem: Problem) -> Text { "{problem}" }
