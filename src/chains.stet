// Finds the shortest chain of moves that frees each person from their seat.

part chain_proofs

import ./availability {
  Candidate, can_extend, is_holder_away, is_only_candidate, is_properly_held, is_rested_for,
  obstacle, work_in_the_way,
}
import ./calls { Call, Start, Step }
import ./ranking { Rank, is_rank_of, lower_rank_is_fair, rank_at }
import ./request { Period, Place, Request }
import ./roster { Roster }
import ./rules

// Someone who is free to go once these steps are done. Those who have no seat need none.
pub data Freed { candidate: Candidate, steps: List<Step> }

// Returns the steps that end with this person in a seat.
pub fn Freed.sent_to(self, request: Request, place: Place, period: Period) -> List<Step> {
  spec start = @start(request, period)
  proved require rules.makes_sense(request) and @is_valid(request, start)
  proved require rules.is_within(request.vacancy.period, period)
  proved require could_take(request, start, @candidate, place, period)
  proved require if @candidate.shift is some(shift) { shift.start < shift.end }
  claim rules.start_of(request, result[0]) == start and has_true_overtime(request, result)
  claim rules.is_safe_chain(request, result) and rules.has_best_backfills(request, start, result)

  // This only repeats the body, which keeps the proof of free_up quick.
  claim result == @steps + [step_for(request, @candidate, place, period)]

  @steps + [step_for(request, @candidate, place, period)]
}

fn step_for(request: Request, candidate: Candidate, place: Place, period: Period) -> Step {
  overtime = candidate.overtime_for(request.agreement, period)
  Step { person: candidate.person, source: candidate.source, to: place, period, overtime }
}

// A backfill stays to the end of the shift, so the seat isn't empty while its holder travels back.
pub fn backfill_period(request: Request, place: Place) -> Period {
  proved require rules.is_seat(request, place)

  Period { start: request.vacancy.period.start, end: request.crews[place.crew].shift.end }
}

// Tests whether a backfill would leave this seat's ambulance with a qualified crew. The vacancy's
// own ambulance is short whatever happens, so its members may change seats. But nobody leaves a
// seat that they'll be away from, since those hours are a vacancy of their own, and may have cover.
pub fn can_lend(roster: Roster, place: Place) -> Bool {
  proved require rules.is_seat(roster.request, place)
  claim result == rules.may_lend(roster.request, place)

  period = backfill_period(roster.request, place)
  if is_holder_away(roster, place, period) { return false }
  if place.crew == roster.vacant.crew { return true }

  for seat in 0..roster.request.crews[place.crew].seats.size {
    invariant every other: Place {
      if other.crew == place.crew and other.seat < seat and other != place {
        rules.is_staffed(roster.request, other, period)
      }
    }

    partner = Place { ..place, seat }
    if partner != place and not is_properly_held(roster, partner, period) { return false }
  }

  true
}

// Tests whether a candidate could hold a seat for a period, in a chain with this start.
pub fn can_take(
  roster: Roster,
  start: Start,
  candidate: Candidate,
  place: Place,
  period: Period,
) -> Bool {
  proved require candidate.person < roster.request.people.size
  proved require rules.is_seat(roster.request, place)
  claim if candidate.is_valid(roster.request)
      and rules.is_within(roster.request.vacancy.period, period) {
    result == could_take(roster.request, start, candidate, place, period)
  }

  // Only the first step of a chain by extension runs outside a shift, and that one has to.
  is_extended = start is :extension and candidate.source is not :seat(_)
  if candidate.is_extended_by(period) != is_extended { return false }
  if obstacle(roster.request, candidate.person, place, period) is not none { return false }

  // A candidate is only known to be free for the vacancy, which may be shorter. But for someone off
  // duty that includes the minimum call-out, as every step starts when the vacancy does.
  if is_extended { return can_extend(roster, candidate, period) }
  if candidate.source is :off_duty { return is_rested_for(roster, candidate, period) }
  candidate.source is :seat(_) or work_in_the_way(roster, candidate, period) is none
}

// Anyone who is let in and can't help is tried in vain for every seat.
fn can_start(request: Request, start: Start, candidate: Candidate) -> Bool {
  match start {
    :spare => candidate.source is :spare(_) and not candidate.is_extended_by(request.vacancy.period)
    :extension =>
      candidate.source is :spare(_) | :kept_seat(_) and request.agreement.max_extended_duty > 0s
    :overtime => candidate.source is :off_duty
  }
}

// Everyone who can be freed from each start. The searches are apart, since a chain with overtime or
// an extension may pass through someone whom a spare could free too, but only by more moves.
pub type Chains { by_start: List<Map<Size, Freed>> } where by_start.size == Start.all.size

pub fn Chains.new(roster: Roster, available: [Candidate]) -> Chains {
  proved require every each: Candidate { available.has(each) == each.is_valid(roster.request) }
  claim result.are_best(roster.request)

  Chains { by_start: Start.all.map(start => free_up(roster, available, start)) }
}

// From each start, everyone who can be freed within the limit on moves has their best chain.
pub spec fn Chains.are_best(self, request: Request) -> Bool {
  every start: Start {
    freed = @by_start[Int(start)]
    are_all_valid(request, start, freed)
      and misses_nobody(request, start, freed, request.agreement.max_moves)
  }
}

pub fn Chains.get(self, start: Start, person: Size) -> read Freed? {
  @by_start[Int(start)].get(person)
}

// Returns the person's chain from the earliest start that can free them.
pub fn Chains.first_for(self, person: Size) -> read Freed? {
  @get(:spare, person) else @get(:extension, person) else @get(:overtime, person)
}

// Returns everyone who can be freed by chains with this start, by their position. The search goes
// outward, one move further in each round, so each person's first chain is their shortest.
fn free_up(roster: Roster, candidates: [Candidate], start: Start) -> Map<Size, Freed> {
  proved require every each: Candidate { candidates.has(each) == each.is_valid(roster.request) }
  claim are_all_valid(roster.request, start, result)
  claim misses_nobody(roster.request, start, result, roster.request.agreement.max_moves)

  request = roster.request
  var freed = Map<Size, Freed>(), backfills = List<Freed>()
  for at, candidate in candidates {
    invariant are_all_valid(request, start, freed)
      and are_backfills(request, start, freed, backfills, 0)
    invariant has_all_backfills(request, start, freed, backfills, 0)
    invariant every done in candidates[..at] {
      if can_start(request, start, done) { freed.has(done.person) }
    }

    if not can_start(request, start, candidate) { continue }

    unseated = Freed { candidate, steps: [] }
    if is_only_a_backfill(roster, candidate) { backfills.push(unseated) }
    freed[candidate.person] = unseated
  }

  lenders = candidates.filter(each => each.source is :seat(place) and can_lend(roster, place))
  prove every lender in lenders {
    lender.is_valid(request) and lender.source is :seat(place) and rules.may_lend(request, place)
  }

  prove every each in candidates {
    if each.source is :seat(place) and rules.may_lend(request, place) { lenders.has(each) }
  }

  for moves in 0..request.agreement.max_moves {
    // Each round starts with the backfills that take this many moves to free.
    invariant are_all_valid(request, start, freed)
      and are_backfills(request, start, freed, backfills, moves)
    invariant has_all_backfills(request, start, freed, backfills, moves)
    invariant misses_nobody(request, start, freed, moves)

    if backfills.is_empty() {
      proof search_is_over(request, start, freed, moves)
      break
    }

    proof next_chains_end_with_backfills(request, start, freed, backfills, moves)
    line = line_up(request, backfills)
    var next_backfills = List<Freed>()
    for at, candidate in lenders {
      invariant are_all_valid(request, start, freed)
        and are_backfills(request, start, freed, backfills, moves)
      invariant are_backfills(request, start, freed, next_backfills, moves + 1)
      invariant has_all_backfills(request, start, freed, next_backfills, moves + 1)
      invariant misses_nobody(request, start, freed, moves)
      invariant every done in 0..at { is_settled(request, start, freed, lenders[done], moves + 1) }

      if freed.has(candidate.person) { continue }

      :seat(place) = candidate.source else continue
      period = backfill_period(request, place)
      best = best_backfill(roster, start, backfills, line, place, period) else continue
      mover = Freed { candidate, steps: backfills[best].sent_to(request, place, period) }
      proof is_freed_by(request, start, mover, backfills[best], backfills, place)
      if is_only_a_backfill(roster, candidate) { next_backfills.push(mover) }
      freed[candidate.person] = mover
    }

    backfills = next_backfills
  }

  freed
}

// Someone who can take the vacant seat is never a backfill, since going straight there is shorter.
fn is_only_a_backfill(roster: Roster, candidate: Candidate) -> Bool {
  proved require candidate.is_valid(roster.request)
  claim result == not rules.fits_vacant_seat(roster.request, candidate.person)

  obstacle(roster.request, candidate.person, roster.vacant, roster.request.vacancy.period)
    is not none
}

// A backfill's rank for a seat at their own station, or else at any other. A rank depends on
// nothing else about the seat, so one sorted line of these serves every seat in a round.
data Standing { backfill: Size, is_at_home: Bool, rank: Rank }

fn line_up(request: Request, backfills: [Freed]) -> List<Standing> {
  proved require every each in backfills { each.candidate.person < request.people.size }
  claim is_line_of(request, backfills, result)

  priorities = request.agreement.priorities
  var line = List<Standing>()
  for backfill, free in backfills {
    invariant every standing in line { is_true_standing(request, backfills, standing) }
    invariant every at in 0..backfill { stands_in(line, at, true) and stands_in(line, at, false) }

    who = request.people[free.candidate.person]
    line.push(Standing {
      backfill,
      is_at_home: true,
      rank: rank_at(who, priorities, who.home_station),
    })

    line.push(Standing { backfill, is_at_home: false, rank: rank_at(who, priorities, "") })
  }

  line.sort_by(standing => standing.rank)
  line
}

fn best_backfill(
  roster: Roster,
  start: Start,
  backfills: [Freed],
  line: [Standing],
  place: Place,
  period: Period,
) -> Size? {
  proved require rules.is_seat(roster.request, place)
  proved require rules.is_within(roster.request.vacancy.period, period)
  proved require is_line_of(roster.request, backfills, line)
  proved require every each in backfills {
    each.candidate.is_valid(roster.request)
      and not rules.fits_vacant_seat(roster.request, each.candidate.person)
  }

  claim if result is some(best) {
    best < backfills.size
      and is_first_choice(
        roster.request,
        start,
        backfills[best].candidate,
        backfills,
        place,
        period,
      )
  } else {
    every each in backfills {
      not could_take(roster.request, start, each.candidate, place, period)
    }
  }

  request = roster.request

  // Anyone who is qualified for this seat could take the vacant one, so the line needn't be tried.
  needs = request.seat(place).needs
  if request.seat(roster.vacant).needs.all(need => needs.has(need)) { return none }

  station = request.crews[place.crew].station
  first = try line.find_where(standing => {
    candidate = backfills[standing.backfill].candidate
    standing.is_at_home == (request.people[candidate.person].home_station == station)
      and can_take(roster, start, candidate, place, period)
  })

  spec chosen = backfills[line[first].backfill].candidate.person
  prove every at, other in backfills {
    if could_take(request, start, other.candidate, place, period) {
      rules.is_fair_for(request, place, chosen, other.candidate.person)
    }
  } by {
    first_able_is_fair(request, start, backfills, line, first, at, place, period)
  }

  line[first].backfill
}
