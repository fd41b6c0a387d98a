// Checks that a request makes sense, and indexes it.

import ./request { Crew, Period, Person, Place, Request }

// Why a request is refused. Guessing at any of these could send out the wrong person.
pub type Problem =
  | duplicate_person(Text)
  | duplicate_crew(Text)
  | unknown_person(Text)
  | unknown_crew(Text)
  | unknown_seat(Int)
  | bad_person_period(Text)
  | bad_crew_shift(Text)
  | bad_vacancy_period
  | no_rest
  | negative_moves

Problem is Shown {
  fn text(self) -> Text {
    match self {
      :duplicate_person(id) => "two people have the id \"{id}\""
      :duplicate_crew(id) => "two crews have the id \"{id}\""
      :unknown_person(id) => "no person has the id \"{id}\""
      :unknown_crew(id) => "no crew has the id \"{id}\""
      :unknown_seat(seat) => "the vacancy's crew has no seat {seat}"
      :bad_person_period(id) => "person \"{id}\" has a period that doesn't end after it starts"
      :bad_crew_shift(id) => "crew \"{id}\" has a shift that doesn't end after it starts"
      :bad_vacancy_period => "the vacancy's period must be all or part of its crew's shift"
      :no_rest => "the agreement's minimum rest must be more than zero"
      :negative_moves => "the agreement's limit on moves is negative"
    }
  }
}

// A request that has been checked.
pub type Roster {
  pub readonly request: read Request,
  pub readonly vacant: Place,

  // Each person's position in the request, by their id.
  pub readonly positions: Map<Text, Size>,

  // The seats that each person holds, by their position.
  pub readonly seats_held: List<List<Place>>,
}

pub fn Roster.new(request: Request) -> Roster fails Problem {
  // Zero is what a Go caller gets by forgetting the field, and it would turn the rest rule off.
  if request.agreement.min_rest <= 0s { fail :no_rest }
  if request.agreement.max_moves < 0 { fail :negative_moves }

  positions = index_people(request.people)
  check_crews(request.crews)
  seats_held = index_seats(request, positions)
  for id in request.vacancy.declined {
    if not positions.has(id) { fail :unknown_person(id) }
  }

  Roster { request, vacant: find_vacant_seat(request), positions, seats_held }
}

fn index_people(people: [Person]) -> Map<Text, Size> fails Problem {
  var positions = Map<Text, Size>()
  for at, person in people {
    if positions.has(person.id) { fail :duplicate_person(person.id) }
    if not has_valid_periods(person) { fail :bad_person_period(person.id) }
    positions[person.id] = at
  }

  positions
}

fn has_valid_periods(person: Person) -> Bool {
  person.spare_shifts.all(is_valid)
    and person.other_work.all(is_valid)
    and person.leave.all(is_valid)
    and person.overtime_offers.all(is_valid)
}

fn is_valid(period: Period) -> Bool { period.start < period.end }

fn check_crews(crews: [Crew]) fails Problem {
  var ids = Set<Text>()
  for crew in crews {
    if ids.has(crew.id) { fail :duplicate_crew(crew.id) }
    if not is_valid(crew.shift) { fail :bad_crew_shift(crew.id) }
    ids.add(crew.id)
  }
}

fn index_seats(request: Request, positions: Map<Text, Size>) -> List<List<Place>> fails Problem {
  var seats_held = List.filled(request.people.size, List<Place>())
  for crew_at, crew in request.crews {
    for seat_at, seat in crew.seats {
      id = seat.holder else continue
      person = positions.get(id) else fail :unknown_person(id)
      seats_held[person].push(Place { crew: crew_at, seat: seat_at })
    }
  }

  seats_held
}

fn find_vacant_seat(request: Request) -> Place fails Problem {
  vacancy = request.vacancy
  crew_at =
    request.crews.find_where(crew => crew.id == vacancy.crew) else fail :unknown_crew(vacancy.crew)
  crew = request.crews[crew_at]
  if not (0 <= vacancy.seat < crew.seats.size) { fail :unknown_seat(vacancy.seat) }
  if not (is_valid(vacancy.period) and crew.shift.contains(vacancy.period)) {
    fail :bad_vacancy_period
  }

  Place { crew: crew_at, seat: vacancy.seat }
}
