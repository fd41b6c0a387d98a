import ./request { Cover }
import ./samples { crew, emt, hours, seat, sick_call }

test "the vacant seat and each person's seats are found" {
  request = sick_call([emt("Ann")], [crew("M2", [seat("emt", "Pat")])])
  roster = Roster(request)
  expect roster.vacant == Place { crew: 1, seat: 0 }
  expect roster.positions.get("Pat") == 2
  expect roster.seats_held[0].is_empty()
  expect roster.seats_held[2] == [Place { crew: 0, seat: 0 }, Place { crew: 1, seat: 1 }]
}

test "an id can't be used twice" {
  expect Roster(sick_call([emt("Pat")])) fails :duplicate_person("Pat")
  expect Roster(sick_call([], [crew("M1", [])])) fails :duplicate_crew("M1")
}

test "a misspelled id is refused" {
  expect Roster(sick_call([], [crew("M2", [seat("emt", "pat")])])) fails :unknown_person("pat")

  var request = sick_call([])
  request.vacancy.crew = "M9"
  expect Roster(request) fails :unknown_crew("M9")

  request.vacancy.declined = ["Zed"]
  expect Roster(request) fails :unknown_person("Zed")
}

test "the vacant seat has to exist" {
  var request = sick_call([])
  request.vacancy.seat = each(-1, 2, Int.max_value())
  expect Roster(request) fails :unknown_seat(_)
}

test "the vacancy lies within its crew's shift" {
  var request = sick_call([])
  request.vacancy.period = each(hours(6, 19), hours(7, 20), hours(9, 9), hours(12, 9))
  expect Roster(request) fails :bad_vacancy_period
}

test "a period ends after it starts" {
  bad = each(hours(9, 9), hours(19, 7))
  ann = each(
    Person { ..emt("Ann"), spare_shifts: [bad] },
    Person { ..emt("Ann"), other_work: [bad] },
    Person { ..emt("Ann"), leave: [bad] },
    Person { ..emt("Ann"), overtime_offers: [bad] },
    Person { ..emt("Ann"), unbroken_duties: [bad] },
  )

  expect Roster(sick_call([ann])) fails :bad_person_period("Ann")
  expect Roster(sick_call([], [Crew { ..crew("M2", []), shift: bad }])) fails :bad_crew_shift("M2")
}

test "the agreement has to ask for some rest, and can't allow fewer than no moves" {
  var request = sick_call([])
  request.agreement.max_moves = -1
  expect Roster(request) fails :negative_moves

  request.agreement.min_rest = each(0s, -1us)
  expect Roster(request) fails :no_rest
}

test "the longest extended duty can't be negative" {
  var request = sick_call([])
  request.agreement.max_extended_duty = each(-1h, -1us)
  expect Roster(request) fails :negative_extended_duty
}

test "the minimum call-out can't be negative, or end after the last time that there is" {
  var request = sick_call([])
  request.agreement.min_call_out = each(-1h, -1us)
  expect Roster(request) fails :negative_call_out

  last = Moment.checked_from_micros(1 << 59) else panic("out of range")
  request.agreement.min_call_out = last - request.vacancy.period.start
  _ = Roster(request)

  request.agreement.min_call_out += 1us
  expect Roster(request) fails :call_out_out_of_range
}

test "a cover is by someone who is known, for all or part of the shift" {
  var request = sick_call([emt("Ann")])
  request.crews[0].seats[1].covers = [Cover { person: "Ann", period: hours(7, 19) }]
  expect Roster(request).hours_covered[0] == [hours(7, 19)]

  request.crews[0].seats[1].covers[0].period = each(hours(6, 19), hours(7, 20), hours(9, 9))
  expect Roster(request) fails :bad_cover_period("M1")

  request.crews[0].seats[1].covers[0].person = "Zed"
  expect Roster(request) fails :unknown_person("Zed")
}

test "the vacant seat can't change hands, though one person's covers may follow each other" {
  var request = sick_call([emt("Ann"), emt("Bob")])
  request.crews[0].seats[0].covers = [
    Cover { person: "Bob", period: hours(10, 12) },
    Cover { person: "Ann", period: hours(12, 17) },
    Cover { person: "Ann", period: hours(9, 12) },
  ]

  request.vacancy.period = each(hours(7, 9), hours(9, 17), hours(17, 19))
  _ = Roster(request)

  request.vacancy.period = each(hours(8, 10), hours(16, 18), hours(7, 19))
  expect Roster(request) fails :seat_changes_hands
}
