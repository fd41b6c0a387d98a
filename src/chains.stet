// Finds the shortest chain of moves that frees each person from their seat.

import ./availability { Candidate, is_properly_held, obstacle }
import ./calls { Step }
import ./ranking { rank_of }
import ./request { Period, Place, Request }
import ./roster { Roster }

// Someone who is free to go once these steps are done. Those who have no seat need none.
pub data Freed { candidate: Candidate, steps: List<Step> }

// Returns the steps that end with this person in a seat.
pub fn Freed.sent_to(self, place: Place, period: Period) -> List<Step> {
  @steps + [Step { person: @candidate.person, source: @candidate.source, to: place, period }]
}

// A backfill stays to the end of the shift, so the seat isn't empty while its holder travels back.
pub fn backfill_period(request: Request, place: Place) -> Period {
  Period { start: request.vacancy.period.start, end: request.crews[place.crew].shift.end }
}

// Tests whether a backfill would leave this seat's ambulance with a qualified crew. The vacancy's
// own ambulance is short whatever happens, so its members may always change seats.
pub fn can_lend(roster: Roster, place: Place) -> Bool {
  if place.crew == roster.vacant.crew { return true }

  period = backfill_period(roster.request, place)
  for seat in 0..roster.request.crews[place.crew].seats.size {
    if seat != place.seat and not is_properly_held(roster, Place { ..place, seat }, period) {
      return false
    }
  }

  true
}

pub fn can_take(request: Request, candidate: Candidate, place: Place, period: Period) -> Bool {
  candidate.hours.contains(period) and obstacle(request, candidate.person, place, period) is none
}

// Returns everyone who can be freed, by their position. The search goes outward from the spares,
// one move further in each round, so each person's first chain is their shortest.
pub fn free_up(roster: Roster, candidates: [Candidate]) -> Map<Size, Freed> {
  request = roster.request
  var freed = Map<Size, Freed>(), backfills = List<Freed>()
  for candidate in candidates {
    if candidate.source is :seat(_) { continue }

    unseated = Freed { candidate, steps: [] }
    if candidate.source is :spare(_) and is_only_a_backfill(roster, candidate) {
      backfills.push(unseated)
    }

    freed[candidate.person] = unseated
  }

  lenders = candidates.filter(each => each.source is :seat(place) and can_lend(roster, place))
  for _ in 0..request.agreement.max_moves {
    if backfills.is_empty() { break }

    var next_backfills = List<Freed>()
    for candidate in lenders {
      if freed.has(candidate.person) { continue }

      :seat(place) = candidate.source else continue
      steps = best_backfill(request, backfills, place) else continue
      mover = Freed { candidate, steps }
      if is_only_a_backfill(roster, candidate) { next_backfills.push(mover) }
      freed[candidate.person] = mover
    }

    backfills = next_backfills
  }

  freed
}

// Someone who can take the vacant seat is never a backfill, since going straight there is shorter.
fn is_only_a_backfill(roster: Roster, candidate: Candidate) -> Bool {
  not can_take(roster.request, candidate, roster.vacant, roster.request.vacancy.period)
}

fn best_backfill(request: Request, backfills: [Freed], place: Place) -> List<Step>? {
  period = backfill_period(request, place)
  var able = List<Size>()
  for at, backfill in backfills {
    if can_take(request, backfill.candidate, place, period) { able.push(at) }
  }

  best = try able.min_by(at => rank_of(request, backfills[at].candidate.person, place))
  backfills[best].sent_to(place, period)
}
