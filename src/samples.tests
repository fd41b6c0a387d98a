// Small requests for the tests to start from, and short ways to read the answers.

import ../relief { call_order }
import ./availability { Reason }
import ./request { Agreement, Crew, Period, Person, Request, Seat, Vacancy }

// Hours count from midnight on the day of the vacancy.
pub fn hour(count: Int) -> Moment { Moment.from_seconds(1_799_280_000) + 1h * count }
pub fn hours(start: Int, end: Int) -> Period { Period { start: hour(start), end: hour(end) } }
pub fn day_shift() -> Period { hours(7, 19) }

pub fn emt(id: Str) -> Person {
  Person { id, home_station: "North", senior_since: hour(-10_000), qualifications: ["emt"] }
}

pub fn paramedic(id: Str) -> Person { Person { ..emt(id), qualifications: ["emt", "paramedic"] } }
pub fn spare(person: Person) -> Person { Person { ..person, spare_shifts: [day_shift()] } }
pub fn seat(need: Str, holder: Str) -> Seat { Seat { needs: [need], holder } }

pub fn crew(id: Str, seats: [Seat]) -> Crew {
  Crew { id, station: "South", shift: day_shift(), seats }
}

// Sam, the paramedic on M1, has called in sick. Sam and his partner Pat come last among the people,
// and M1 comes last among the crews.
pub fn sick_call(people: [Person], crews: [Crew] = []) -> Request {
  m1 = Crew { ..crew("M1", [seat("paramedic", "Sam"), seat("emt", "Pat")]), station: "North" }
  Request {
    vacancy: Vacancy { crew: "M1", seat: 0, period: day_shift() },
    crews: crews + [m1],
    people: people + [paramedic("Sam"), emt("Pat")],
    agreement: Agreement { min_rest: 11h, max_moves: 2 },
  }
}

// Adds M2, which has two paramedics, though Ben's seat only needs an EMT. Ann and Ben come first
// among the people, and M2 comes first among the crews.
pub fn with_m2(take request: Request, shift: Period = day_shift()) -> Request {
  m2 = Crew { ..crew("M2", [seat("paramedic", "Ann"), seat("emt", "Ben")]), shift }
  request.crews.insert(0, m2)
  request.people.insert(0, paramedic("Ann"))
  request.people.insert(1, paramedic("Ben"))
  request
}

pub fn offered(person: Person, count: Int) -> Person {
  Person { ..person, overtime_offers: person.overtime_offers + [hours(-100, count - 100)] }
}

pub fn senior(person: Person) -> Person { Person { ..person, senior_since: hour(-90_000) } }

pub fn called(request: Request) -> List<Text> {
  call_order(request).calls.map(call => request.people[call.person].id)
}

fn shown(period: Period) -> Text {
  "{(period.start - hour(0)) / 1h}-{(period.end - hour(0)) / 1h}"
}

// Gives each call as its way and steps, with their overtime, as in "extension: Eve>M1 7-19 +18-19".
pub fn calls(request: Request) -> List<Text> {
  call_order(request).calls.map(call => {
    steps = call.steps.map(step => {
      "{request.people[step.person].id}>{request.crews[step.to.crew].id} {shown(step.period)}"
        + step.overtime.map(period => " +{shown(period)}").join("")
    })

    "{call.way.name}: {steps.join(", ")}"
  })
}

pub fn reason_for(request: Request, id: Str) -> Reason? {
  list = call_order(request)
  list.skipped.first_where(skip => request.people[skip.person].id == id)?.reason
}

pub fn told(request: Request, id: Str) -> Text {
  at = request.people.find_where(person => person.id == id) else panic("unknown person")
  call_order(request).explanations[at]
}
