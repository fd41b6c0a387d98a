// Checks that a request makes sense, and indexes it.

import ./request { Cover, Crew, Period, Person, Place, Request, Seat }
import ./rules

// Why a request is refused. Guessing at any of these could send out the wrong person.
pub type Problem =
  | duplicate_person(Text)
  | duplicate_crew(Text)
  | unknown_person(Text)
  | unknown_crew(Text)
  | unknown_seat(Int)
  | bad_person_period(Text)
  | bad_crew_shift(Text)
  | bad_cover_period(Text)
  | bad_vacancy_period
  | seat_changes_hands
  | no_rest
  | negative_moves
  | negative_extended_duty
  | negative_call_out
  | call_out_out_of_range

Problem is Shown {
  fn text(self) -> Text {
    match self {
      :duplicate_person(id) => "two people have the id \"{id}\""
      :duplicate_crew(id) => "two crews have the id \"{id}\""
      :unknown_person(id) => "no person has the id \"{id}\""
      :unknown_crew(id) => "no crew has the id \"{id}\""
      :unknown_seat(seat) => "the vacancy's crew has no seat {seat}"
      :bad_person_period(id) => "person \"{id}\" has a period that doesn't end after it starts"
      :bad_crew_shift(id) => "crew \"{id}\" has a shift that doesn't end after it starts"
      :bad_cover_period(id) => "crew \"{id}\" has a cover that isn't all or part of its shift"
      :bad_vacancy_period => "the vacancy's period must be all or part of its crew's shift"
      :seat_changes_hands => "the seat changes hands during the vacancy, so ask about each part"
      :no_rest => "the agreement's minimum rest must be more than zero"
      :negative_moves => "the agreement's limit on moves is negative"
      :negative_extended_duty => "the agreement's longest extended duty is negative"
      :negative_call_out => "the agreement's minimum call-out is negative"
      :call_out_out_of_range => "the minimum call-out would end at a time that's out of range"
    }
  }
}

// A request that has been checked.
pub type Roster {
  pub readonly request: read Request,
  pub readonly vacant: Place,

  // Each person's position in the request, by their id.
  pub readonly positions: Map<Text, Size>,

  // The seats that each person holds, by their position.
  pub readonly seats_held: List<List<Place>>,

  // The hours that each person has agreed to cover, by their position.
  pub readonly hours_covered: List<List<Period>>,
}
  claim rules.makes_sense(@request)
  claim every place: Place { rules.is_vacant_seat(@request, place) == (place == @vacant) }
  claim indexes_people(@request.people, @positions)
  claim indexes_seats(@request, @seats_held)
  claim indexes_covers(@request, @hours_covered)

spec fn indexes_people(people: [Person], positions: Map<Text, Size>) -> Bool {
  (every id, at in positions { at < people.size and people[at].id == id })
    and every at, person in people { positions.get(person.id) == at }
}

spec fn indexes_seats(request: Request, seats_held: [List<Place>]) -> Bool {
  seats_held.size == request.people.size and every person, places in seats_held {
    every place: Place {
      places.has(place) == rules.is_held_by(request, place, person)
    }
  }
}

spec fn indexes_covers(request: Request, hours_covered: [List<Period>]) -> Bool {
  hours_covered.size == request.people.size and every person, periods in hours_covered {
    periods.all(period => period.start < period.end) and every period: Period {
      periods.has(period) == rules.is_covering(request, person, period)
    }
  }
}

pub fn Roster.new(request: Request) -> Roster fails Problem {
  claim succeeds == rules.makes_sense(request)
  claim if succeeds { identical(result.request, request) }

  // Zero is what a Go caller gets by forgetting the field, and it would turn the rest rule off.
  if request.agreement.min_rest <= 0s { fail :no_rest }
  if request.agreement.max_moves < 0 { fail :negative_moves }
  if request.agreement.max_extended_duty < 0s { fail :negative_extended_duty }
  if request.agreement.min_call_out < 0s { fail :negative_call_out }

  // A sum of times stops at the last Moment, which would cut every call-out short.
  start = request.vacancy.period.start
  if (start + request.agreement.min_call_out) - start < request.agreement.min_call_out {
    fail :call_out_out_of_range
  }

  positions = index_people(request.people)
  check_crews(request.crews)
  seats_held = index_seats(request, positions)
  check_covers(request, positions)
  for id in request.vacancy.declined {
    if not positions.has(id) { fail :unknown_person(id) }
  }

  vacant = find_vacant_seat(request)
  if changes_hands(request.seat(vacant), request.vacancy.period) { fail :seat_changes_hands }

  hours_covered = index_covers(request, positions)
  Roster { request, vacant, positions, seats_held, hours_covered }
}

fn index_people(people: [Person]) -> Map<Text, Size> fails Problem {
  claim succeeds == rules.are_sensible_people(people)
  claim if succeeds { indexes_people(people, result) }

  var positions = Map<Text, Size>()
  for at, person in people {
    invariant indexes_people(people[..at], positions) and rules.are_sensible_people(people[..at])

    if positions.has(person.id) { fail :duplicate_person(person.id) }
    if not has_valid_periods(person) { fail :bad_person_period(person.id) }
    positions[person.id] = at
  }

  positions
}

fn has_valid_periods(person: Person) -> Bool {
  person.spare_shifts.all(is_valid)
    and person.other_work.all(is_valid)
    and person.leave.all(is_valid)
    and person.overtime_offers.all(is_valid)
    and person.unbroken_duties.all(is_valid)
}

fn is_valid(period: Period) -> Bool { period.start < period.end }

fn check_crews(crews: [Crew]) fails Problem {
  claim succeeds == rules.are_sensible_crews(crews)

  var ids = Set<Text>()
  for at, crew in crews {
    invariant every id: Text {
      ids.has(id) == any done in 0..at { crews[done].id == id }
    }

    if ids.has(crew.id) { fail :duplicate_crew(crew.id) }
    if not is_valid(crew.shift) { fail :bad_crew_shift(crew.id) }
    ids.add(crew.id)
  }
}

fn index_seats(request: Request, positions: Map<Text, Size>) -> List<List<Place>> fails Problem {
  proved require indexes_people(request.people, positions)
  claim succeeds == rules.are_holders_known(request)
  claim if succeeds { indexes_seats(request, result) }

  var seats_held = List.filled(request.people.size, List<Place>())
  for crew_at, crew in request.crews {
    for seat_at, seat in crew.seats {
      invariant indexes_seats_before(request, seats_held, crew_at, seat_at)

      id = seat.holder else continue
      person = positions.get(id) else fail :unknown_person(id)
      seats_held[person].push(Place { crew: crew_at, seat: seat_at })
    }
  }

  seats_held
}

spec fn indexes_seats_before(
  request: Request,
  seats_held: [List<Place>],
  crew: Int,
  seat: Int,
) -> Bool {
  seats_held.size == request.people.size and every person, places in seats_held {
    every place: Place {
      is_done = place.crew < crew or (place.crew == crew and place.seat < seat)
      places.has(place) == (is_done and rules.is_held_by(request, place, person))
    }
  }
}

fn check_covers(request: Request, positions: Map<Text, Size>) fails Problem {
  proved require indexes_people(request.people, positions)
  claim succeeds == rules.are_sensible_covers(request)

  for crew in request.crews {
    for seat in crew.seats {
      for cover in seat.covers {
        if not positions.has(cover.person) { fail :unknown_person(cover.person) }
        if not (is_valid(cover.period) and crew.shift.contains(cover.period)) {
          fail :bad_cover_period(crew.id)
        }
      }
    }
  }
}

fn index_covers(request: Request, positions: Map<Text, Size>) -> List<List<Period>> {
  proved require indexes_people(request.people, positions) and rules.are_sensible_covers(request)
  claim indexes_covers(request, result)

  covers = request.crews.flat_map(crew => crew.seats.flat_map(seat => seat.covers))
  prove every cover in covers { positions.has(cover.person) and is_valid(cover.period) }
  prove every person, who in request.people {
    every period: Period {
      covers.has(Cover { person: who.id, period }) == rules.is_covering(request, person, period)
    }
  }

  var hours_covered = List.filled(request.people.size, List<Period>())
  for at, cover in covers {
    invariant hours_covered.size == request.people.size and every person, periods in hours_covered {
      every period: Period {
        periods.has(period) == covers[..at].has(Cover { person: request.people[person].id, period })
      }
    }

    hours_covered[positions[cover.person]].push(cover.period)
  }

  hours_covered
}

// A seat can only change hands as a cover starts or ends.
fn changes_hands(seat: Seat, period: Period) -> Bool {
  claim result == not rules.stays_in_same_hands(seat, period)

  changes = seat.covers.any(cover => {
    has_changed_hands(seat, period, cover.period.start)
      or has_changed_hands(seat, period, cover.period.end)
  })

  prove every time: Moment {
    if not changes and period.start <= time < period.end {
      rules.due_in(seat, time) == rules.due_in(seat, period.start)
    }
  } by {
    hands_change_at_edges(seat, period, time)
  }

  changes
}

fn has_changed_hands(seat: Seat, period: Period, time: Moment) -> Bool {
  period.start <= time < period.end and seat.due_at(time) != seat.due_at(period.start)
}

// At any time that's no cover's edge, the same covers are in force as a microsecond before.
proof fn hands_change_at_edges(seat: Seat, period: Period, time: Moment) {
  require period.start <= time < period.end
  require every cover in seat.covers {
    not has_changed_hands(seat, period, cover.period.start)
      and not has_changed_hands(seat, period, cover.period.end)
  }

  claim rules.due_in(seat, time) == rules.due_in(seat, period.start)
  decreases (time - period.start).micros()

  if time > period.start
      and every cover in seat.covers { time != cover.period.start and time != cover.period.end } {
    hands_change_at_edges(seat, period, time - 1us)
  }
}

fn find_vacant_seat(request: Request) -> Place fails Problem {
  proved require rules.are_sensible_crews(request.crews)
  claim succeeds == rules.is_sensible_vacancy(request)
  claim if succeeds {
    every place: Place { rules.is_vacant_seat(request, place) == (place == result) }
  }

  vacancy = request.vacancy
  crew_at =
    request.crews.find_where(crew => crew.id == vacancy.crew) else fail :unknown_crew(vacancy.crew)
  crew = request.crews[crew_at]
  if not (0 <= vacancy.seat < crew.seats.size) { fail :unknown_seat(vacancy.seat) }
  if not (is_valid(vacancy.period) and crew.shift.contains(vacancy.period)) {
    fail :bad_vacancy_period
  }

  Place { crew: crew_at, seat: vacancy.seat }
}
