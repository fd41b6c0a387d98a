import ./request { Crew, Person }
import ./samples { crew, day_shift, emt, hour, hours, seat, sick_call, spare }

fn available(roster: Roster, person: Size) -> Candidate {
  candidate = as_candidate(roster, person)
  if why_unavailable(roster, candidate) is some(reason) { fail reason }
  candidate
}

// The vacancy is from 7 to 19, and the agreement asks for 11 hours of rest.
fn consider(person: Person, crews: [Crew] = []) -> Candidate {
  request = sick_call([person], crews)
  available(Roster(request), 0)
}

fn working(period: Period) -> Person { Person { ..emt("Ann"), other_work: [period] } }
fn by_day(work: Period) -> Clash { Clash { work, hours: day_shift() } }

test "a candidate is off duty, spare or in a seat" {
  expect consider(emt("Ann")) == Candidate { person: 0, source: :off_duty, shift: none }
  expect consider(Person { ..emt("Ann"), spare_shifts: [hours(31, 43), hours(6, 20)] })
    == Candidate { person: 0, source: :spare(1), shift: hours(6, 20) }
  expect consider(emt("Ann"), [crew("M2", [seat("emt", "Ann")])]).source
    == :seat(Place { crew: 0, seat: 0 })
}

test "whoever is sick or has said no isn't asked" {
  var request = sick_call([emt("Ann")])
  request.vacancy.declined = ["Ann"]
  roster = Roster(request)
  expect available(roster, 0) fails :declined
  expect available(roster, 1) fails :absent
}

test "exactly the minimum rest is enough, and any less isn't" {
  expect consider(working(hours(-16, -4))).source == :off_duty
  expect consider(working(hours(30, 42))).source == :off_duty

  late = Period { start: hour(-16), end: hour(-4) + 1us }
  early = Period { start: hour(30) - 1us, end: hour(42) }
  expect consider(working(late)) fails Reason.rest_before(by_day(late))
  expect consider(working(early)) fails Reason.rest_after(by_day(early))
}

test "seats and spare shifts on other days need rest too" {
  night = Crew { ..crew("N1", [seat("emt", "Ann")]), shift: hours(19, 31) }
  expect consider(emt("Ann"), [night]) fails Reason.rest_after(by_day(hours(19, 31)))

  ann = Person { ..emt("Ann"), spare_shifts: [hours(-5, 7)] }
  expect consider(ann) fails Reason.rest_before(by_day(hours(-5, 7)))
}

test "the rest of someone on duty is measured from their whole shift" {
  ann = Person { ..working(hours(-16, -4)), spare_shifts: [hours(6, 19)] }
  expect consider(ann) fails Reason.rest_before(Clash {
    work: hours(-16, -4),
    hours: hours(6, 19),
    is_extended: false,
  })
}

test "a shift that covers only part of the vacancy rules a person out" {
  expect consider(Person { ..emt("Ann"), spare_shifts: [hours(7, 15)] }) fails Reason.partial_shift(
    hours(7, 15)
  )
}

test "nobody is put in two places at once" {
  expect consider(working(day_shift())) fails Reason.already_working(by_day(day_shift()))
  expect consider(spare(working(hours(10, 12)))) fails Reason.already_working(by_day(hours(10, 12)))

  // Ann has a seat and a spare shift, and no unbroken duty joins them.
  expect consider(spare(emt("Ann")), [
    crew("M2", [seat("emt", "Ann")]),
  ]) fails Reason.already_working(by_day(day_shift()))
}

test "of all the work that's too close, the closest is named" {
  var work: List<Period> = [hours(-10, -2), hours(25, 27), hours(0, 5)]
  if each(true, false) { work.reverse() }
  expect consider(Person { ..emt("Ann"), other_work: work }) fails Reason.rest_before(
    by_day(hours(0, 5))
  )

  work.push(hours(20, 21))
  expect consider(Person { ..emt("Ann"), other_work: work }) fails Reason.rest_after(
    by_day(hours(20, 21))
  )
}

test "unsorted work, and work far in the future, are handled" {
  far = hours(100_000_000, 100_000_012)
  expect consider(working(far)).source == :off_duty
  expect consider(Person {
    ..emt("Ann"),
    other_work: [far, hours(-8, 0), hours(-60, -48)],
  }) fails Reason.rest_before(by_day(hours(-8, 0)))
}

test "someone on leave is told so, even if they're still on the roster" {
  shift = each(hours(7, 15), hours(-5, 7), hours(19, 31))
  ann = Person { ..emt("Ann"), spare_shifts: [shift], leave: [hours(-48, 48)] }
  expect consider(ann) fails Reason.on_leave(hours(-48, 48))
}
