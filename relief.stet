// Ranks the ways to cover a vacant ambulance shift, and explains each person's place.

// A panic would leave the desk with no list at all.
must not panic

import ./src/availability {
  Candidate, Reason, Source, all_candidates, available_among, obstacle, why_unavailable,
}
import ./src/calls { Call, CallOrder, Skip, Step, Way }
import ./src/chains {
  Chains, Freed, best_chain_offers_fairly, can_lend, rested_is_free, safe_chains_strip_no_crew,
  safe_step_extends_harmlessly, sound_call_fills_no_seat_twice,
}
import ./src/cover_proofs { no_cover_is_missed, no_spare_is_missed }
import ./src/explain { explain_all }
import ./src/ranking { sort_calls }
import ./src/request { Place, Request }
import ./src/roster { Problem, Roster }
import ./src/rules

// Returns whom to call, in order, and why each other person is skipped. The claims follow the
// numbered rules in NOTES.md, and src/rules.stet defines their terms.
export fn call_order(request: Request) -> CallOrder fails Problem {
  // Bad requests are refused, and no others.
  claim succeeds == rules.makes_sense(request)

  // ---- Rules 1 to 3: every call is safe ----

  // It covers the vacancy and strips no other ambulance (1). Everyone in it is rested (2), and is
  // qualified, has no leave and may be asked (3).
  claim if succeeds {
    every call in result.calls { rules.is_sound(request, call) }
  }

  // ---- Rule 4: nobody and no seat is booked twice ----

  // Nobody is put in two places at once, even within one unbroken duty.
  claim if succeeds {
    every call in result.calls {
      every step in call.steps {
        rules.is_free(request, step.person, step.source, step.period)
      }
    }
  }

  // No seat is filled twice, and nobody is moved out of one that they'll be away from.
  claim if succeeds {
    every call in result.calls { rules.fills_no_seat_twice(request, call) }
  }

  // ---- Rule 5: extensions and call-outs keep to the agreement ----

  // No extension makes a duty too long, or costs anyone their rest (2) or their leave (3).
  claim if succeeds {
    every call in result.calls {
      every step in call.steps { rules.is_harmless_extension(request, step) }
    }
  }

  // A limit of zero allows no extension, and nobody is told that theirs would be too long.
  claim if succeeds and request.agreement.max_extended_duty == 0s {
    (every call in result.calls { call.way is not :extension })
      and every skip in result.skipped { skip.reason is not :too_long(_) }
  }

  // Nobody is called in for less than the minimum, or at the cost of their rest (2) or leave (3).
  claim if succeeds {
    every call in result.calls {
      every step in call.steps { rules.is_harmless_call_out(request, step) }
    }
  }

  // A step's overtime is just the hours outside the person's shift, or else their whole call-out.
  claim if succeeds {
    every call in result.calls {
      every step in call.steps { rules.lists_its_overtime(request, step) }
    }
  }

  // ---- Rule 6: the order is the agreement's ----

  // Calls go by their way, then by fewest moves, and then by rank.
  claim if succeeds {
    every vacant: Place {
      if rules.is_vacant_seat(request, vacant) { rules.are_in_order(request, vacant, result.calls) }
    }
  }

  // A chain starts from a spare if it can, and else by extension. Each seat is backfilled with the
  // fewest moves, and then by whoever ranks first for it.
  claim if succeeds {
    every call in result.calls { rules.has_best_chain(request, call) }
  }

  // Only a call's first step is overtime or an extension, and as a backfill it costs nobody their
  // turn.
  claim if succeeds {
    every call in result.calls { rules.offers_overtime_in_turn(request, call) }
  }

  // ---- Rule 7: nobody is passed over without a true reason ----

  // Everyone is called or skipped, once.
  claim if succeeds {
    every person in 0..request.people.size {
      result.calls.count(call => call.person == person)
          + result.skipped.count(skip => skip.person == person)
        == 1
    }
  }

  // The reason for each skip is true.
  claim if succeeds {
    every skip in result.skipped { rules.is_true_reason(request, skip.person, skip.reason) }
  }

  // Everyone has an explanation. Its words are only tested.
  claim if succeeds { result.explanations.size == request.people.size }

  // ---- Rule 8: no cover is missed ----

  // The ambulance is never left short, or sent to overtime, while there's a safe way not to be.
  claim if succeeds {
    every other: Call {
      if rules.is_sound(request, other) {
        any call in result.calls { rules.is_as_direct(call, other) }
      }
    }
  }

  // A spare who is free, qualified and rested is called, whatever else they've agreed to.
  claim if succeeds {
    every person: Size {
      every at: Size {
        if rules.is_free_spare(request, person, at) {
          any call in result.calls { call.person == person and call.way is :spare }
        }
      }
    }
  }

  roster = Roster(request)
  candidates = all_candidates(roster)
  chains = Chains(roster, available_among(roster, candidates))
  var calls = List<Call>(), skipped = List<Skip>()
  for person, candidate in candidates {
    invariant every each in 0..request.people.size {
      calls.count(call => call.person == each) + skipped.count(skip => skip.person == each)
        == if each < person { 1 } else { 0 }
    }

    call = call_for(roster, chains, candidate) catch reason {
      skipped.push(Skip { person, reason })
      continue
    }

    calls.push(call)
  }

  sort_calls(edit calls, request, roster.vacant)
  prove every other: Call {
    if rules.is_sound(request, other) {
      any call in calls { rules.is_as_direct(call, other) }
    }
  } by {
    no_cover_is_missed(request, calls, skipped, other)
  }

  prove every person: Size {
    every at: Size {
      if rules.is_free_spare(request, person, at) {
        any call in calls { call.person == person and call.way is :spare }
      }
    }
  } by {
    no_spare_is_missed(request, calls, skipped, person, at)
  }

  explanations = explain_all(roster, candidates, chains, calls, skipped)
  CallOrder { calls, skipped, explanations }
}

fn call_for(roster: Roster, chains: Chains, candidate: Candidate) -> Call fails Reason {
  proved require candidate.is_chosen(roster.request) and chains.are_best(roster.request)
  claim if succeeds {
    result.person == candidate.person
      and rules.is_sound(roster.request, result)
      and rules.fills_no_seat_twice(roster.request, result)
      and rules.has_best_chain(roster.request, result)
      and rules.offers_overtime_in_turn(roster.request, result)
      and every step in result.steps {
        rules.lists_its_overtime(roster.request, step)
          and rules.is_harmless_extension(roster.request, step)
          and rules.is_harmless_call_out(roster.request, step)
          and rules.is_free(roster.request, step.person, step.source, step.period)
      }
  }

  claim if fails Reason(reason) {
    rules.is_true_reason(roster.request, candidate.person, reason)
  }

  person = candidate.person
  period = roster.request.vacancy.period
  if why_unavailable(roster, candidate) is some(reason) { fail reason }
  if obstacle(roster.request, person, roster.vacant, period) is some(reason) { fail reason }

  free = if candidate.source is :seat(place) {
    if not can_lend(roster, place) { fail :crew_short }
    chains.first_for(person) else fail :no_backfill
  } else {
    Freed { candidate, steps: [] }
  }

  steps = free.sent_to(roster.request, roster.vacant, period)
  proof safe_chains_strip_no_crew(roster.request, steps)
  prove every step in steps {
    rules.is_free(roster.request, step.person, step.source, step.period)
  } by {
    rested_is_free(roster.request, step)
  }

  prove every step in steps { rules.is_harmless_extension(roster.request, step) } by {
    safe_step_extends_harmlessly(roster.request, step)
  }

  prove if steps.size >= 2 { rules.is_fair_offer(roster.request, steps[0]) } by {
    best_chain_offers_fairly(roster.request, steps)
  }

  call = Call { person, way: way_of(steps[0], steps.size > 1), steps }
  proof sound_call_fills_no_seat_twice(roster.request, call)
  call
}

fn way_of(first: Step, has_moves: Bool) -> Way {
  if first.source is :off_duty {
    return if has_moves { :moves_with_overtime } else { :overtime }
  }

  if not first.overtime.is_empty() { return :extension }
  if has_moves { :moves } else { :spare }
}

// Says what's wrong with a request, for a host that can't print a Problem.
export fn describe_problem(problem: Problem) -> Text { "{problem}" }
