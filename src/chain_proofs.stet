// What the search for chains keeps true, and why it misses no chain and strips no ambulance.

part of chains

// How the chain starts, once this person has been sent to a seat for the period.
pub spec fn Freed.start(self, request: Request, period: Period) -> Start {
  if @steps.size > 0 { return rules.start_of(request, @steps[0]) }
  if @candidate.source is :off_duty { return :overtime }
  if @candidate.is_extended_by(period) { :extension } else { :spare }
}

pub spec fn Freed.is_valid(self, request: Request, start: Start) -> Bool {
  @candidate.is_valid(request)
    and (if @steps.size == 0 {
      can_start(request, start, @candidate)
    } else {
      rules.start_of(request, @steps[0]) == start
    })
    and has_true_overtime(request, @steps)
    and rules.is_safe_chain(request, @steps)
    and rules.releases(request, @steps, @candidate.source)
    and rules.has_best_backfills(request, start, @steps)
    and (if @candidate.source is :seat(place) {
      rules.is_best_backfill(request, start, @steps, place)
    })
    and every step in @steps { step.person != @candidate.person }
}

spec fn are_all_valid(request: Request, start: Start, freed: Map<Size, Freed>) -> Bool {
  every person, free in freed {
    free.candidate.person == person
      and free.is_valid(request, start)
      and free.steps.size <= request.agreement.max_moves
  }
}

pub spec fn could_take(
  request: Request,
  start: Start,
  candidate: Candidate,
  place: Place,
  period: Period,
) -> Bool {
  candidate.is_extended_by(period) == (start is :extension and candidate.source is not :seat(_))
    and rules.is_rested(request, candidate.person, candidate.source, period)
    and rules.is_fit(request, candidate.person, place, period)
}

pub spec fn has_true_overtime(request: Request, steps: [Step]) -> Bool {
  every step in steps {
    rules.lists_its_overtime(request, step)
      and rules.is_harmless_call_out(request, step)
      and step.overtime.is_empty() == (rules.start_of(request, step) is :spare)
  }
}

// The chosen person could take the seat, and no backfill who could comes before them.
spec fn is_first_choice(
  request: Request,
  start: Start,
  chosen: Candidate,
  backfills: [Freed],
  place: Place,
  period: Period,
) -> Bool {
  could_take(request, start, chosen, place, period) and every other in backfills {
    if could_take(request, start, other.candidate, place, period) {
      rules.is_fair_for(request, place, chosen.person, other.candidate.person)
    }
  }
}

spec fn is_backfill(request: Request, start: Start, candidate: Candidate) -> Bool {
  (candidate.source is :seat(_) or can_start(request, start, candidate))
    and not rules.fits_vacant_seat(request, candidate.person)
}

// Everyone in a backfill's chain has been freed already, so a newcomer can't be in it twice.
spec fn are_backfills(
  request: Request,
  start: Start,
  freed: Map<Size, Freed>,
  backfills: [Freed],
  moves: Int,
) -> Bool {
  every backfill in backfills {
    backfill.is_valid(request, start)
      and is_backfill(request, start, backfill.candidate)
      and backfill.steps.size == moves
      and freed.has(backfill.candidate.person)
      and every step in backfill.steps { freed.has(step.person) }
  }
}

proof fn is_freed_by(
  request: Request,
  start: Start,
  mover: Freed,
  backfill: Freed,
  backfills: [Freed],
  place: Place,
) {
  spec relief = backfill.candidate

  require backfill.is_valid(request, start) and is_backfill(request, start, relief)
  require rules.has_best_backfills(request, start, mover.steps)
    and has_true_overtime(request, mover.steps)
  require rules.needs_more_moves(request, start, place, backfill.steps.size)
  require are_chain_ends(request, start, backfills, backfill.steps.size)
  require is_first_choice(
    request,
    start,
    relief,
    backfills,
    place,
    rules.rest_of_shift(request, place.crew),
  )
  require mover.candidate.is_valid(request) and mover.candidate.source == :seat(place)
  require rules.may_lend(request, place) and rules.is_safe_chain(request, mover.steps)
  require mover.steps
    == backfill.steps + [step_for(request, relief, place, rules.rest_of_shift(request, place.crew))]
  require relief.person != mover.candidate.person
  require every step in backfill.steps { step.person != mover.candidate.person }

  claim mover.is_valid(request, start)
}

// ---- The line gives each seat's first choice ----

spec fn is_true_standing(request: Request, backfills: [Freed], standing: Standing) -> Bool {
  if standing.backfill >= backfills.size { return false }

  person = backfills[standing.backfill].candidate.person
  if person >= request.people.size { return false }

  who = request.people[person]
  priorities = request.agreement.priorities
  if standing.is_at_home {
    is_rank_of(standing.rank, who, priorities, who.home_station)
  } else {
    is_rank_of(standing.rank, who, priorities, "")
  }
}

spec fn stands_in(line: [Standing], backfill: Int, is_at_home: Bool) -> Bool {
  any standing in line {
    standing.backfill == backfill and standing.is_at_home == is_at_home
  }
}

spec fn is_line_of(request: Request, backfills: [Freed], line: [Standing]) -> Bool {
  (every standing in line { is_true_standing(request, backfills, standing) })
    and (every at in 0..backfills.size { stands_in(line, at, true) and stands_in(line, at, false) })
    and every later in 0..line.size {
      every earlier in 0..later { not (line[later].rank < line[earlier].rank) }
    }
}

// The standing is the one that counts at this seat, and its backfill could take it.
spec fn is_able(
  request: Request,
  start: Start,
  backfills: [Freed],
  standing: Standing,
  place: Place,
  period: Period,
) -> Bool {
  if not is_true_standing(request, backfills, standing) { return false }

  candidate = backfills[standing.backfill].candidate
  could_take(request, start, candidate, place, period)
    and standing.is_at_home
      == (request.people[candidate.person].home_station == request.crews[place.crew].station)
}

// Anyone who could take the seat has a standing for it, which the first such is no worse than.
proof fn first_able_is_fair(
  request: Request,
  start: Start,
  backfills: [Freed],
  line: [Standing],
  first: Int,
  other: Int,
  place: Place,
  period: Period,
) {
  require is_line_of(request, backfills, line)
  require 0 <= first < line.size and is_able(request, start, backfills, line[first], place, period)
  require every at in 0..first {
    not is_able(request, start, backfills, line[at], place, period)
  }

  require 0 <= other < backfills.size
  require could_take(request, start, backfills[other].candidate, place, period)

  spec chosen = backfills[line[first].backfill].candidate.person
  spec rival = backfills[other].candidate.person
  claim rules.is_fair_for(request, place, chosen, rival)

  spec station = request.crews[place.crew].station
  spec priorities = request.agreement.priorities
  spec is_at_home = request.people[rival].home_station == station
  if line.find_where(each => each.backfill == other and each.is_at_home == is_at_home) is some(at) {
    lower_rank_is_fair(
      line[first].rank,
      line[at].rank,
      priorities,
      request.people[chosen],
      station,
      request.people[rival],
      station,
    )
  }
}

// ---- The search misses no chain ----

spec fn is_settled(
  request: Request,
  start: Start,
  freed: Map<Size, Freed>,
  candidate: Candidate,
  moves: Int,
) -> Bool {
  freed.has(candidate.person)
    or if candidate.source is :seat(place) {
      rules.needs_more_moves(request, start, place, moves)
    } else {
      not can_start(request, start, candidate)
    }
}

// Everyone who can be freed within this many moves has been.
spec fn misses_nobody(request: Request, start: Start, freed: Map<Size, Freed>, moves: Int) -> Bool {
  every candidate: Candidate {
    if candidate.is_valid(request) { is_settled(request, start, freed, candidate, moves) }
  }
}

// Nobody has taken more moves to free, and all those who took this many are among the backfills.
spec fn has_all_backfills(
  request: Request,
  start: Start,
  freed: Map<Size, Freed>,
  backfills: [Freed],
  moves: Int,
) -> Bool {
  every _, free in freed {
    free.steps.size <= moves
      and if free.steps.size == moves and is_backfill(request, start, free.candidate) {
        backfills.has(free)
      }
  }
}

// The person who fills the seat in a chain's last step.
spec fn last_in(request: Request, steps: [Step]) -> Candidate {
  last = steps.last() else return Candidate { person: 0, source: :off_duty, shift: none }
  shift = rules.shift_of(request, last.person, last.source)
  Candidate { person: last.person, source: last.source, shift }
}

// A chain ends with a backfill, whom the rest of it frees.
proof fn split_chain(request: Request, start: Start, steps: [Step], place: Place) {
  spec last = last_in(request, steps)

  require rules.makes_sense(request)
  require rules.is_backfill_chain(request, start, steps, place)

  claim steps.size > 0 and last.is_valid(request) and is_backfill(request, start, last)
  claim could_take(request, start, last, place, rules.rest_of_shift(request, place.crew))
  claim if last.source is :seat(left) {
    rules.is_backfill_chain(request, start, steps[..steps.size - 1], left)
  }

  // What the chain says of each step, it says of the last.
  spec end = steps.size - 1
  prove steps.size > 0
    and rules.is_safe_step(request, steps[end])
    and rules.releases(request, steps[..end], steps[end].source)
}

// If a chain's last backfill has been freed, their own chain would serve as well.
proof fn freed_chain_serves(
  request: Request,
  start: Start,
  free: Freed,
  steps: [Step],
  place: Place,
  moves: Int,
) {
  require rules.is_backfill_chain(request, start, steps, place)
    and rules.needs_more_moves(request, start, place, moves)
  require free.is_valid(request, start) and free.candidate == last_in(request, steps)
  claim free.steps.size >= moves

  // This is a chain for the seat too, so it has more steps than moves.
  spec last = steps[steps.size - 1]
  spec other = free.steps + [last]
  prove other[..free.steps.size] == free.steps
}

// A chain for a seat that's still out of reach ends with one of this round's backfills, or with
// someone who is out of reach too.
proof fn chain_ends(
  request: Request,
  start: Start,
  freed: Map<Size, Freed>,
  backfills: [Freed],
  moves: Int,
  steps: [Step],
  place: Place,
) {
  spec last = last_in(request, steps)

  require rules.makes_sense(request)
  require are_all_valid(request, start, freed) and misses_nobody(request, start, freed, moves)
  require has_all_backfills(request, start, freed, backfills, moves)
  require rules.is_backfill_chain(request, start, steps, place)
    and rules.needs_more_moves(request, start, place, moves)

  claim (any backfill in backfills { backfill.candidate == last })
    or (last.source is :seat(left) and rules.needs_more_moves(request, start, left, moves))

  split_chain(request, start, steps, place)  // So the last person is freed, or out of reach.
  if freed.get(last.person) is some(free) {
    is_only_candidate(request, free.candidate, last)
    freed_chain_serves(request, start, free, steps, place, moves)
  }
}

// If a seat can't be freed within this many moves, a chain of one more ends with one of these.
spec fn are_chain_ends(request: Request, start: Start, backfills: [Freed], moves: Int) -> Bool {
  every place: Place {
    every steps: List<Step> {
      if rules.needs_more_moves(request, start, place, moves)
          and rules.is_backfill_chain(request, start, steps, place)
          and steps.size == moves + 1 {
        any backfill in backfills {
          backfill.candidate.person == steps[steps.size - 1].person
            and could_take(
              request,
              start,
              backfill.candidate,
              place,
              rules.rest_of_shift(request, place.crew),
            )
        }
      }
    }
  }
}

proof fn next_chains_end_with_backfills(
  request: Request,
  start: Start,
  freed: Map<Size, Freed>,
  backfills: [Freed],
  moves: Int,
) {
  require rules.makes_sense(request)
  require are_all_valid(request, start, freed) and misses_nobody(request, start, freed, moves)
  require has_all_backfills(request, start, freed, backfills, moves)
  claim are_chain_ends(request, start, backfills, moves)

  prove every place: Place {
    every steps: List<Step> {
      if rules.needs_more_moves(request, start, place, moves)
          and rules.is_backfill_chain(request, start, steps, place)
          and steps.size == moves + 1 {
        any backfill in backfills {
          backfill.candidate.person == steps[steps.size - 1].person
            and could_take(
              request,
              start,
              backfill.candidate,
              place,
              rules.rest_of_shift(request, place.crew),
            )
        }
      }
    }
  } by {
    chain_ends(request, start, freed, backfills, moves, steps, place)
  }
}

// With no backfills left, a chain could only end with someone who has a shorter one, and so on.
proof fn has_no_chain(
  request: Request,
  start: Start,
  freed: Map<Size, Freed>,
  moves: Int,
  steps: [Step],
  place: Place,
) {
  require rules.makes_sense(request)
  require are_all_valid(request, start, freed) and misses_nobody(request, start, freed, moves)
  require has_all_backfills(request, start, freed, [], moves)
  require rules.needs_more_moves(request, start, place, moves)
  claim not rules.is_backfill_chain(request, start, steps, place)
  decreases steps.size

  if rules.is_backfill_chain(request, start, steps, place) {
    split_chain(request, start, steps, place)  // This gives the shorter chain.
    chain_ends(request, start, freed, [], moves, steps, place)
    if last_in(request, steps).source is :seat(left) {
      has_no_chain(request, start, freed, moves, steps[..steps.size - 1], left)
    }
  }
}

// Once a round has no backfills, no number of moves would free anyone else.
proof fn search_is_over(request: Request, start: Start, freed: Map<Size, Freed>, moves: Int) {
  require rules.makes_sense(request)
  require are_all_valid(request, start, freed) and misses_nobody(request, start, freed, moves)
  require has_all_backfills(request, start, freed, [], moves)
  claim misses_nobody(request, start, freed, request.agreement.max_moves)

  prove every place: Place {
    every steps: List<Step> {
      if rules.needs_more_moves(request, start, place, moves) {
        not rules.is_backfill_chain(request, start, steps, place)
      }
    }
  } by {
    has_no_chain(request, start, freed, moves, steps, place)
  }
}

// ---- Overtime is offered fairly ----

// Anyone else who could work the first step would make a chain of one step for the same seat.
pub proof fn best_chain_offers_fairly(request: Request, steps: [Step]) {
  require steps.size >= 2 and rules.is_safe_chain(request, steps)

  spec start = rules.start_of(request, steps[0])

  require rules.has_best_backfills(request, start, steps)

  claim rules.is_fair_offer(request, steps[0])

  spec first = steps[0]
  prove every other: Step {
    if rules.is_rival(request, first, other) {
      rules.is_fair_for(request, first.to, first.person, other.person)
    }
  } by {
    prove rules.is_backfill_chain(request, start, [other], first.to)
  }
}

// ---- An extension is harmless ----

pub proof fn safe_step_extends_harmlessly(request: Request, step: Step) {
  require rules.makes_sense(request) and rules.is_safe_step(request, step)
  claim rules.is_harmless_extension(request, step)
}

// ---- No ambulance is stripped ----

pub proof fn safe_chains_strip_no_crew(request: Request, steps: [Step]) {
  require rules.makes_sense(request)
  require rules.is_safe_chain(request, steps)
  claim rules.strips_no_crew(request, steps)

  prove every at in 0..steps.size {
    every place: Place {
      if steps[at].source is :seat(left)
          and left.crew == place.crew
          and rules.is_seat(request, place)
          and request.crews[place.crew].id != request.vacancy.crew {
        rules.stays_filled(request, steps, place)
      }
    }
  } by {
    seat_stays_filled(request, steps, at, place)  // It's either backfilled or left alone.
  }
}

proof fn seat_stays_filled(request: Request, steps: [Step], at: Int, place: Place) {
  require rules.makes_sense(request)
  require rules.is_safe_chain(request, steps)
  require 0 <= at < steps.size and steps[at].source is :seat(left) and left.crew == place.crew
  require rules.is_seat(request, place) and request.crews[place.crew].id != request.vacancy.crew
  claim rules.stays_filled(request, steps, place)

  if steps.find_where(step => step.source == :seat(place)) is some(leaves) {
    // The step before its holder leaves is the one that fills it.
    prove leaves > 0
      and steps[leaves - 1].to == place
      and rules.is_safe_step(request, steps[leaves - 1])
  } else {
    // Its holder can't be in any other step, since this shift would clash with that.
    prove rules.is_within(request.vacancy.period, request.crews[place.crew].shift)
    prove every step in steps { not rules.is_held_by(request, place, step.person) }
  }
}

// ---- No seat is filled twice ----

pub proof fn sound_call_fills_no_seat_twice(request: Request, call: Call) {
  require rules.makes_sense(request) and rules.is_sound(request, call)
  claim rules.fills_no_seat_twice(request, call)

  prove every at in 0..call.steps.size - 1 {
    every time: Moment {
      step = call.steps[at]
      next = call.steps[at + 1]
      if step.period.start <= time < step.period.end {
        rules.is_held_by(request, step.to, next.person)
          and not rules.is_holder_away(request, step.to, step.period)
      }
    }
  } by {
    prove rules.is_safe_step(request, call.steps[at + 1])
      and rules.releases(request, call.steps[..at + 1], call.steps[at + 1].source)
  }
}

// ---- Nobody is in two places ----

pub proof fn rested_is_free(request: Request, step: Step) {
  require rules.makes_sense(request) and rules.is_safe_step(request, step)
  claim rules.is_free(request, step.person, step.source, step.period)
}
