// The rules that the claims are about. They're written from the brief, straight on the request, and
// share no helper with the code, so that one slip can't change both.

import ./request { Crew, Period, Person, Place, Request }

spec fn has_length(period: Period) -> Bool { period.start < period.end }

pub spec fn is_within(inner: Period, outer: Period) -> Bool {
  outer.start <= inner.start and inner.end <= outer.end
}

pub spec fn is_seat(request: Request, place: Place) -> Bool {
  place.crew < request.crews.size and place.seat < request.crews[place.crew].seats.size
}

pub spec fn is_held_by(request: Request, place: Place, person: Int) -> Bool {
  is_seat(request, place)
    and 0 <= person < request.people.size
    and request.crews[place.crew].seats[place.seat].holder == request.people[person].id
}

pub spec fn is_vacant_seat(request: Request, place: Place) -> Bool {
  is_seat(request, place)
    and request.crews[place.crew].id == request.vacancy.crew
    and place.seat == request.vacancy.seat
}

// ---- A request that makes sense ----

pub spec fn are_sensible_people(people: [Person]) -> Bool {
  every at, person in people {
    (every other in 0..at { people[other].id != person.id })
      and person.spare_shifts.all(period => has_length(period))
      and person.other_work.all(period => has_length(period))
      and person.leave.all(period => has_length(period))
      and person.overtime_offers.all(period => has_length(period))
  }
}

pub spec fn are_sensible_crews(crews: [Crew]) -> Bool {
  every at, crew in crews {
    has_length(crew.shift) and every other in 0..at { crews[other].id != crew.id }
  }
}

pub spec fn is_known(request: Request, id: Str) -> Bool {
  any person in request.people { person.id == id }
}

pub spec fn are_holders_known(request: Request) -> Bool {
  every crew in request.crews {
    every seat in crew.seats {
      if seat.holder is some(id) { is_known(request, id) }
    }
  }
}

pub spec fn is_sensible_vacancy(request: Request) -> Bool {
  vacancy = request.vacancy
  has_length(vacancy.period) and any crew in request.crews {
    crew.id == vacancy.crew
      and 0 <= vacancy.seat < crew.seats.size
      and is_within(vacancy.period, crew.shift)
  }
}

pub spec fn makes_sense(request: Request) -> Bool {
  request.agreement.min_rest > 0s
    and request.agreement.max_moves >= 0
    and are_sensible_people(request.people)
    and are_sensible_crews(request.crews)
    and are_holders_known(request)
    and is_sensible_vacancy(request)
    and every id in request.vacancy.declined { is_known(request, id) }
}
