// What the search for chains keeps true, and why it misses no chain and strips no ambulance.

part of chains

pub spec fn Freed.is_valid(self, request: Request) -> Bool {
  @candidate.is_valid(request)
    and rules.is_safe_chain(request, @steps)
    and rules.releases(request, @steps, @candidate.source)
    and rules.has_best_backfills(request, @steps)
    and (if @candidate.source is :seat(place) { rules.is_best_backfill(request, @steps, place) })
    and every step in @steps { step.person != @candidate.person }
}

pub spec fn are_all_valid(request: Request, freed: Map<Size, Freed>) -> Bool {
  every person, free in freed {
    free.candidate.person == person
      and free.is_valid(request)
      and free.steps.size <= request.agreement.max_moves
  }
}

pub spec fn could_take(
  request: Request,
  candidate: Candidate,
  place: Place,
  period: Period,
) -> Bool {
  rules.is_within(period, candidate.hours)
    and rules.is_fit(request, candidate.person, place, period)
}

// The chosen person could take the seat, and no backfill who could comes before them.
spec fn is_first_choice(
  request: Request,
  chosen: Candidate,
  backfills: [Freed],
  place: Place,
  period: Period,
) -> Bool {
  could_take(request, chosen, place, period) and every other in backfills {
    if could_take(request, other.candidate, place, period) {
      rules.is_fair_for(request, place, chosen.person, other.candidate.person)
    }
  }
}

spec fn is_backfill(request: Request, candidate: Candidate) -> Bool {
  candidate.source is not :off_duty and not rules.fits_vacant_seat(request, candidate.person)
}

// Everyone in a backfill's chain has been freed already, so a newcomer can't be in it twice.
spec fn are_backfills(
  request: Request,
  freed: Map<Size, Freed>,
  backfills: [Freed],
  moves: Int,
) -> Bool {
  every backfill in backfills {
    backfill.is_valid(request)
      and is_backfill(request, backfill.candidate)
      and backfill.steps.size == moves
      and freed.has(backfill.candidate.person)
      and every step in backfill.steps { freed.has(step.person) }
  }
}

proof fn is_freed_by(
  request: Request,
  mover: Freed,
  backfill: Freed,
  backfills: [Freed],
  place: Place,
) {
  spec relief = backfill.candidate

  require backfill.is_valid(request) and is_backfill(request, relief)
  require rules.has_best_backfills(request, mover.steps)
  require rules.needs_more_moves(request, place, backfill.steps.size)
  require are_chain_ends(request, backfills, backfill.steps.size)
  require is_first_choice(
    request,
    relief,
    backfills,
    place,
    rules.rest_of_shift(request, place.crew),
  )
  require mover.candidate.is_valid(request) and mover.candidate.source == :seat(place)
  require rules.has_staffed_partners(request, place) and rules.is_safe_chain(request, mover.steps)
  require mover.steps
    == backfill.steps + [
      Step {
        person: relief.person,
        source: relief.source,
        to: place,
        period: rules.rest_of_shift(request, place.crew),
      },
    ]
  require relief.person != mover.candidate.person
  require every step in backfill.steps { step.person != mover.candidate.person }

  claim mover.is_valid(request)
}

// ---- The search misses no chain ----

pub spec fn is_settled(
  request: Request,
  freed: Map<Size, Freed>,
  candidate: Candidate,
  moves: Int,
) -> Bool {
  freed.has(candidate.person)
    or (candidate.source is :seat(place) and rules.needs_more_moves(request, place, moves))
}

// Everyone who can be freed within this many moves has been.
pub spec fn misses_nobody(request: Request, freed: Map<Size, Freed>, moves: Int) -> Bool {
  every candidate: Candidate {
    if candidate.is_valid(request) { is_settled(request, freed, candidate, moves) }
  }
}

// Nobody has taken more moves to free, and all those who took this many are among the backfills.
spec fn has_all_backfills(
  request: Request,
  freed: Map<Size, Freed>,
  backfills: [Freed],
  moves: Int,
) -> Bool {
  every _, free in freed {
    free.steps.size <= moves
      and if free.steps.size == moves and is_backfill(request, free.candidate) {
        backfills.has(free)
      }
  }
}

// The person who fills the seat in a chain's last step.
spec fn last_in(request: Request, steps: [Step]) -> Candidate {
  last = steps.last()
    else return Candidate { person: 0, source: :off_duty, hours: request.vacancy.period }
  hours = rules.duty_hours(request, last.person, last.source) else last.period
  Candidate { person: last.person, source: last.source, hours }
}

// A chain ends with a backfill, whom the rest of it frees.
proof fn split_chain(request: Request, steps: [Step], place: Place) {
  spec last = last_in(request, steps)

  require rules.is_backfill_chain(request, steps, place)

  claim steps.size > 0 and last.is_valid(request) and is_backfill(request, last)
  claim could_take(request, last, place, rules.rest_of_shift(request, place.crew))
  claim if last.source is :seat(left) {
    rules.is_backfill_chain(request, steps[..steps.size - 1], left)
  }

  // What the chain says of each step, it says of the last.
  spec end = steps.size - 1
  prove steps.size > 0
    and rules.is_safe_step(request, steps[end])
    and rules.releases(request, steps[..end], steps[end].source)
}

// If a chain's last backfill has been freed, their own chain would serve as well.
proof fn freed_chain_serves(
  request: Request,
  free: Freed,
  steps: [Step],
  place: Place,
  moves: Int,
) {
  require rules.is_backfill_chain(request, steps, place)
    and rules.needs_more_moves(request, place, moves)
  require free.is_valid(request) and free.candidate == last_in(request, steps)
  claim free.steps.size >= moves

  // This is a chain for the seat too, so it has more steps than moves.
  spec last = steps[steps.size - 1]
  spec other = free.steps + [last]
  prove other[..free.steps.size] == free.steps
}

// A chain for a seat that's still out of reach ends with one of this round's backfills, or with
// someone who is out of reach too.
proof fn chain_ends(
  request: Request,
  freed: Map<Size, Freed>,
  backfills: [Freed],
  moves: Int,
  steps: [Step],
  place: Place,
) {
  spec last = last_in(request, steps)

  require request.agreement.min_rest > 0s
    and request.vacancy.period.start < request.vacancy.period.end
  require are_all_valid(request, freed) and misses_nobody(request, freed, moves)
  require has_all_backfills(request, freed, backfills, moves)
  require rules.is_backfill_chain(request, steps, place)
    and rules.needs_more_moves(request, place, moves)

  claim (any backfill in backfills { backfill.candidate == last })
    or (last.source is :seat(left) and rules.needs_more_moves(request, left, moves))

  split_chain(request, steps, place)  // So the last person is freed, or out of reach.
  if freed.get(last.person) is some(free) {
    is_only_candidate(request, free.candidate, last)
    freed_chain_serves(request, free, steps, place, moves)
  }
}

// If a seat can't be freed within this many moves, a chain of one more ends with one of these.
spec fn are_chain_ends(request: Request, backfills: [Freed], moves: Int) -> Bool {
  every place: Place {
    every steps: List<Step> {
      if rules.needs_more_moves(request, place, moves)
          and rules.is_backfill_chain(request, steps, place)
          and steps.size == moves + 1 {
        any backfill in backfills {
          backfill.candidate.person == steps[steps.size - 1].person
            and could_take(
              request,
              backfill.candidate,
              place,
              rules.rest_of_shift(request, place.crew),
            )
        }
      }
    }
  }
}

proof fn next_chains_end_with_backfills(
  request: Request,
  freed: Map<Size, Freed>,
  backfills: [Freed],
  moves: Int,
) {
  require request.agreement.min_rest > 0s
    and request.vacancy.period.start < request.vacancy.period.end
  require are_all_valid(request, freed) and misses_nobody(request, freed, moves)
  require has_all_backfills(request, freed, backfills, moves)
  claim are_chain_ends(request, backfills, moves)

  prove every place: Place {
    every steps: List<Step> {
      if rules.needs_more_moves(request, place, moves)
          and rules.is_backfill_chain(request, steps, place)
          and steps.size == moves + 1 {
        any backfill in backfills {
          backfill.candidate.person == steps[steps.size - 1].person
            and could_take(
              request,
              backfill.candidate,
              place,
              rules.rest_of_shift(request, place.crew),
            )
        }
      }
    }
  } by {
    chain_ends(request, freed, backfills, moves, steps, place)
  }
}

// With no backfills left, a chain could only end with someone who has a shorter one, and so on.
proof fn has_no_chain(
  request: Request,
  freed: Map<Size, Freed>,
  moves: Int,
  steps: [Step],
  place: Place,
) {
  require request.agreement.min_rest > 0s
    and request.vacancy.period.start < request.vacancy.period.end
  require are_all_valid(request, freed) and misses_nobody(request, freed, moves)
  require has_all_backfills(request, freed, [], moves)
  require rules.needs_more_moves(request, place, moves)
  claim not rules.is_backfill_chain(request, steps, place)
  decreases steps.size

  if rules.is_backfill_chain(request, steps, place) {
    split_chain(request, steps, place)  // This gives the shorter chain.
    chain_ends(request, freed, [], moves, steps, place)
    if last_in(request, steps).source is :seat(left) {
      has_no_chain(request, freed, moves, steps[..steps.size - 1], left)
    }
  }
}

// Once a round has no backfills, no number of moves would free anyone else.
proof fn search_is_over(request: Request, freed: Map<Size, Freed>, moves: Int) {
  require request.agreement.min_rest > 0s
    and request.vacancy.period.start < request.vacancy.period.end
  require are_all_valid(request, freed) and misses_nobody(request, freed, moves)
  require has_all_backfills(request, freed, [], moves)
  claim misses_nobody(request, freed, request.agreement.max_moves)

  prove every place: Place {
    every steps: List<Step> {
      if rules.needs_more_moves(request, place, moves) {
        not rules.is_backfill_chain(request, steps, place)
      }
    }
  } by {
    has_no_chain(request, freed, moves, steps, place)
  }
}

// ---- No ambulance is stripped ----

pub proof fn safe_chains_strip_no_crew(request: Request, steps: [Step]) {
  require request.agreement.min_rest > 0s
    and request.vacancy.period.start < request.vacancy.period.end
  require rules.is_safe_chain(request, steps)
  claim rules.strips_no_crew(request, steps)

  prove every at in 0..steps.size {
    every place: Place {
      if steps[at].source is :seat(left)
          and left.crew == place.crew
          and rules.is_seat(request, place)
          and request.crews[place.crew].id != request.vacancy.crew {
        rules.stays_filled(request, steps, place)
      }
    }
  } by {
    seat_stays_filled(request, steps, at, place)
  }
}

proof fn seat_stays_filled(request: Request, steps: [Step], at: Int, place: Place) {
  require request.agreement.min_rest > 0s
    and request.vacancy.period.start < request.vacancy.period.end
  require rules.is_safe_chain(request, steps)
  require 0 <= at < steps.size and steps[at].source is :seat(left) and left.crew == place.crew
  require rules.is_seat(request, place) and request.crews[place.crew].id != request.vacancy.crew
  claim rules.stays_filled(request, steps, place)

  if steps.find_where(step => step.source == :seat(place)) is some(leaves) {
    // The step before its holder leaves is the one that fills it.
    prove leaves > 0
      and steps[leaves - 1].to == place
      and rules.is_safe_step(request, steps[leaves - 1])
  } else {
    // Its holder can't be in any other step, since this shift would clash with that.
    prove rules.is_within(request.vacancy.period, request.crews[place.crew].shift)
    prove every step in steps { not rules.is_held_by(request, place, step.person) }
  }
}
