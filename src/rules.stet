// The rules that the claims are about. They're written from the brief, straight on the request, and
// share no helper with the code, so that one slip can't change both.

import ./availability { Reason, Source }
import ./request { Crew, Period, Person, Place, Request }

spec fn has_length(period: Period) -> Bool { period.start < period.end }

pub spec fn is_within(inner: Period, outer: Period) -> Bool {
  outer.start <= inner.start and inner.end <= outer.end
}

pub spec fn is_seat(request: Request, place: Place) -> Bool {
  place.crew < request.crews.size and place.seat < request.crews[place.crew].seats.size
}

pub spec fn is_held_by(request: Request, place: Place, person: Int) -> Bool {
  is_seat(request, place)
    and 0 <= person < request.people.size
    and request.crews[place.crew].seats[place.seat].holder == request.people[person].id
}

pub spec fn is_vacant_seat(request: Request, place: Place) -> Bool {
  is_seat(request, place)
    and request.crews[place.crew].id == request.vacancy.crew
    and place.seat == request.vacancy.seat
}

// ---- A request that makes sense ----

pub spec fn are_sensible_people(people: [Person]) -> Bool {
  every at, person in people {
    (every other in 0..at { people[other].id != person.id })
      and person.spare_shifts.all(period => has_length(period))
      and person.other_work.all(period => has_length(period))
      and person.leave.all(period => has_length(period))
      and person.overtime_offers.all(period => has_length(period))
  }
}

pub spec fn are_sensible_crews(crews: [Crew]) -> Bool {
  every at, crew in crews {
    has_length(crew.shift) and every other in 0..at { crews[other].id != crew.id }
  }
}

pub spec fn is_known(request: Request, id: Str) -> Bool {
  any person in request.people { person.id == id }
}

pub spec fn are_holders_known(request: Request) -> Bool {
  every crew in request.crews {
    every seat in crew.seats {
      if seat.holder is some(id) { is_known(request, id) }
    }
  }
}

pub spec fn is_sensible_vacancy(request: Request) -> Bool {
  vacancy = request.vacancy
  has_length(vacancy.period) and any crew in request.crews {
    crew.id == vacancy.crew
      and 0 <= vacancy.seat < crew.seats.size
      and is_within(vacancy.period, crew.shift)
  }
}

pub spec fn makes_sense(request: Request) -> Bool {
  request.agreement.min_rest > 0s
    and request.agreement.max_moves >= 0
    and are_sensible_people(request.people)
    and are_sensible_crews(request.crews)
    and are_holders_known(request)
    and is_sensible_vacancy(request)
    and every id in request.vacancy.declined { is_known(request, id) }
}

// ---- Who may be asked ----

pub spec fn are_apart(a: Period, b: Period, gap: Duration) -> Bool {
  a.start - b.end >= gap or b.start - a.end >= gap
}

// All of a person's work, apart from the shift that they'd leave, is at least a gap from the hours.
pub spec fn is_clear(
  request: Request,
  person: Size,
  source: Source,
  hours: Period,
  gap: Duration,
) -> Bool {
  if person >= request.people.size { return false }

  who = request.people[person]
  (every work in who.other_work { are_apart(work, hours, gap) })
    and (every at, shift in who.spare_shifts {
      (source is :spare(left) and left == at) or are_apart(shift, hours, gap)
    })
    and every place: Place {
      if is_held_by(request, place, person) and source != :seat(place) {
        are_apart(request.crews[place.crew].shift, hours, gap)
      }
    }
}

// The hours that a person would be on duty for, if the source is really theirs.
pub spec fn duty_hours(request: Request, person: Size, source: Source) -> Period? {
  if person >= request.people.size { return none }

  match source {
    :spare(at) => request.people[person].spare_shifts.get(at)
    :seat(place) => if is_held_by(request, place, person) {
      request.crews[place.crew].shift
    } else {
      none
    }
    :off_duty => request.vacancy.period
  }
}

// The period is within the person's hours, and those leave them their rest before and after.
pub spec fn is_rested(request: Request, person: Size, source: Source, period: Period) -> Bool {
  duty_hours(request, person, source) is some(hours)
    and is_within(period, hours)
    and is_clear(request, person, source, hours, request.agreement.min_rest)
}

pub spec fn is_absent(request: Request, person: Size) -> Bool {
  any place: Place {
    is_vacant_seat(request, place) and is_held_by(request, place, person)
  }
}

pub spec fn may_be_asked(request: Request, person: Size) -> Bool {
  person < request.people.size
    and not is_absent(request, person)
    and not request.vacancy.declined.has(request.people[person].id)
}

// The person has every qualification that the seat needs, and no leave in the period.
pub spec fn is_fit(request: Request, person: Size, place: Place, period: Period) -> Bool {
  if person >= request.people.size or not is_seat(request, place) { return false }

  who = request.people[person]
  (every need in request.crews[place.crew].seats[place.seat].needs { who.qualifications.has(need) })
    and every leave in who.leave { are_apart(leave, period, 0s) }
}

// The seat's holder is fit for it, and isn't meant to be anywhere else.
pub spec fn is_staffed(request: Request, place: Place, period: Period) -> Bool {
  any person: Size {
    is_held_by(request, place, person)
      and is_fit(request, person, place, period)
      and is_clear(request, person, :seat(place), period, 0s)
  }
}

// ---- Why someone is skipped ----

pub spec fn works(request: Request, person: Size, period: Period) -> Bool {
  person < request.people.size
    and (request.people[person].other_work.has(period)
      or request.people[person].spare_shifts.has(period)
      or any place: Place {
        is_held_by(request, place, person) and request.crews[place.crew].shift == period
      })
}

// The person can't be rested for the vacancy, whether as a spare, by a move or on overtime.
pub spec fn is_never_rested(request: Request, person: Size) -> Bool {
  every source: Source {
    not is_rested(request, person, source, request.vacancy.period)
  }
}

// For the last two, this says just that the person would have to be moved.
pub spec fn is_true_reason(request: Request, person: Size, reason: Reason) -> Bool {
  if person >= request.people.size { return false }

  who = request.people[person]
  vacancy = request.vacancy.period
  match reason {
    :absent => is_absent(request, person)
    :declined => request.vacancy.declined.has(who.id)
    :partial_shift(work) | :already_working(work) | :rest_before(work) | :rest_after(work) =>
      works(request, person, work) and is_never_rested(request, person)
    :on_leave(leave) => who.leave.has(leave) and not are_apart(leave, vacancy, 0s)
    :unqualified(need) => not who.qualifications.has(need) and any place: Place {
      is_vacant_seat(request, place) and request.crews[place.crew].seats[place.seat].needs.has(need)
    }
    :crew_short | :no_backfill => any place: Place {
      is_rested(request, person, :seat(place), vacancy)
    }
  }
}
