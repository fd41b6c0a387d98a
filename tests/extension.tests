// Extension, in which someone comes in early or stays on to take a call's first step.

import ../relief { call_order }
import ../src/availability { Clash }
import ../src/request { Crew, Period, Person, Request, Seat }
import ../src/samples {
  calls, crew, emt, hour, hours, offered, paramedic, reason_for, seat, sick_call, spare, told,
  with_m2,
}

// The longest extended duty is 16 hours, and Ida is a paramedic who is off duty.
fn morning(people: [Person], crews: [Crew] = []) -> Request {
  var request = sick_call(people + [paramedic("Ida")], crews)
  request.agreement.max_extended_duty = 16h
  request
}

fn spare_for(person: Person, start: Int, end: Int) -> Person {
  Person { ..person, spare_shifts: [hours(start, end)] }
}

fn eve() -> Person { spare_for(offered(paramedic("Eve"), 12), 6, 18) }

const eve_stays_on = "extension: Eve>M1 7-19 +18-19"
const ida = "overtime: Ida>M1 7-19 +7-19"

test "a spare stays on before anyone is offered the whole shift, if the limit allows it" {
  var request = morning([eve()])
  request.agreement.max_extended_duty = each(16h, 13h)
  expect calls(request) == [eve_stays_on, ida]
  expect told(request, "Eve")
    == "Eve has a spare shift, is qualified and rested, and can be asked to stay on for 1h. "
      + "Comes first, having been offered 12h of overtime."
  expect told(request, "Ida")
    .ends_with("Comes after Eve, as extensions come before offers of overtime.")

  request.agreement.max_extended_duty = 13h - 1us
  expect reason_for(request, "Eve") == :too_long(hours(6, 19))

  request.agreement.max_extended_duty = 12h
  expect calls(request) == [ida]
  expect told(request, "Eve")
    == "Eve would have an extended duty that's too long for the agreement (13h against 12h)."

  request.agreement.max_extended_duty = 0s
  expect calls(request) == [ida]
  expect reason_for(request, "Eve") == :partial_shift(hours(6, 18))

  request.agreement.max_extended_duty = -1h
  expect call_order(request) fails :negative_extended_duty
}

// The people are Eve, Fay and Gil.
fn three_spares() -> Request {
  morning([eve(), spare_for(paramedic("Fay"), 9, 17), spare(offered(paramedic("Gil"), 48))])
}

const gil = "spare: Gil>M1 7-19"
const fay_does_both = "extension: Fay>M1 7-19 +7-9 +17-19"

test "extensions come after spares, and go by hours offered and not by their length" {
  request = three_spares()
  expect calls(request) == [gil, fay_does_both, eve_stays_on, ida]
  expect told(request, "Fay").ends_with(
    "can be asked to come in 2h early and stay on for 2h. "
      + "Comes after Gil, as spare staff come before extensions."
  )
  expect told(request, "Eve")
    .ends_with("Comes after Fay, who has been offered less overtime (0h against 12h).")
}

test "rest is measured from the extended duty" {
  var request = three_spares()
  request.people[0].other_work = [hours(29, 41)]
  request.people[1].other_work = [hours(-15, -3)]
  expect calls(request) == [gil, ida]
  expect reason_for(request, "Eve")
    == :rest_after(Clash { work: hours(29, 41), hours: hours(6, 19), is_extended: true })
  expect reason_for(request, "Fay")
    == :rest_before(Clash { work: hours(-15, -3), hours: hours(7, 19), is_extended: true })
  expect told(request, "Eve").starts_with("Eve starts work again 10h after their extended duty,")
  expect told(request, "Fay").starts_with("Fay finishes work 10h before their extended duty,")

  request.people[0].other_work = [hours(30, 42)]
  request.people[1].other_work = [hours(-16, -4)]
  expect calls(request) == [gil, fay_does_both, eve_stays_on, ida]
}

test "the limit is nothing to a rostered shift or to plain overtime" {
  var request = morning([spare_for(paramedic("Gil"), 0, 24)])
  request.agreement.max_extended_duty = 1h
  expect calls(request) == [gil, ida]
}

test "a spare shift has to overlap the vacancy, or meet it exactly" {
  var request = morning([spare_for(paramedic("Eve"), 3, 7)])
  expect calls(request) == ["extension: Eve>M1 7-19 +7-19", ida]

  request.people[0].spare_shifts[0].end -= 1us
  expect reason_for(request, "Eve") is some(:rest_before(_))
}

test "only one shift is extended, so a second is in its way" {
  request = morning([Person { ..eve(), spare_shifts: [hours(7, 13), hours(13, 19)] }])
  expect calls(request) == [ida]
  expect told(request, "Eve") == "Eve has other work at the same time."
}

// Nia, who is the first person, is alone on N1, which is the first crew.
fn with_night(shift: Period, vacancy: Period) -> Request {
  n1 = crew("N1", [seat("paramedic", "Nia"), Seat { needs: ["emt"], holder: none }])
  var request = morning([paramedic("Nia")], [Crew { ..n1, shift }])
  request.vacancy.period = vacancy
  request
}

test "the night paramedic stays on for someone who is late, though her crew is short" {
  var request = with_night(hours(-5, 7), hours(7, 11))
  request.agreement.max_moves = each(2, 0)
  expect calls(request) == ["extension: Nia>M1 7-11 +7-11", "overtime: Ida>M1 7-11 +7-11"]
  expect call_order(request).calls[0].steps[0].source is :kept_seat(_)
  expect told(request, "Nia").starts_with(
    "Nia has a seat on N1, is qualified and rested, and can be asked to stay on for 4h."
  )
}

test "whoever can't stay on is told what stops them" {
  night = hours(-5, 7)
  expect reason_for(with_night(night, hours(7, 12)), "Nia") == :too_long(hours(-5, 12))

  later = Period { start: hour(7) + 30m, end: hour(11) }
  expect reason_for(with_night(night, later), "Nia")
    == :rest_before(Clash { work: night, hours: later })

  var request = with_night(night, hours(7, 11))
  request.people[0].leave = [hours(3, 7)]
  expect reason_for(request, "Nia") == :on_leave(hours(3, 7))
  expect told(request, "Nia") == "Nia is on leave during the shift that would be extended."

  request.crews[0].seats[0].holder = none
  request.people[0] = Person { ..paramedic("Nia"), other_work: [night] }
  expect reason_for(request, "Nia") == :rest_before(Clash { work: night, hours: hours(7, 11) })
}

test "the night paramedic comes in early, unless her shift starts during the vacancy" {
  request = with_night(hours(19, 31), hours(16, 19))
  expect calls(request) == ["extension: Nia>M1 16-19 +16-19", "overtime: Ida>M1 16-19 +16-19"]
  expect told(request, "Nia").contains("can be asked to come in 3h early.")
  expect reason_for(with_night(hours(18, 30), hours(16, 19)), "Nia")
    == :partial_shift(hours(18, 30))
}

// M2 runs until 21:00. The people are Ann, Ben, Una, Vic, Oli and then the others.
fn late_lender(others: [Person] = [], crews: [Crew] = []) -> Request {
  people: List<Person> = [
    spare_for(offered(emt("Una"), 12), 7, 19),
    spare_for(offered(emt("Vic"), 24), 9, 21),
    emt("Oli"),
  ]

  with_m2(morning(people + others, crews), hours(7, 21))
}

const ben_with_una = "extension: Una>M2 7-21 +19-21, Ben>M1 7-19"
const ben_with_vic = "extension: Vic>M2 7-21 +7-9, Ben>M1 7-19"
const lacks = "lacks the qualification paramedic, which the vacant seat needs."

test "an EMT who stays on frees a paramedic" {
  var request = late_lender()
  expect calls(request) == [ben_with_una, ida]
  expect reason_for(request, "Ann") == :no_backfill
  expect reason_for(request, each("Una", "Vic")) == :unqualified("paramedic")
  expect told(request, "Ben")
    == "Ben can leave a seat on M2 once Una (who would stay on for 2h) takes a seat on M2. "
      + "Comes first, with Una having been offered 12h of overtime."
  expect told(request, "Una") == "Una {lacks} Is wanted as a backfill, first in call 1."

  request.vacancy.declined = ["Una", "Vic"]
  expect calls(request) == [ida, "moves_with_overtime: Oli>M2 7-21 +7-21, Ben>M1 7-19"]
}

test "an extension with no moves comes first, but a chain from a plain spare comes before it" {
  expect calls(late_lender([eve()])) == [eve_stays_on, ben_with_una, ida]
  expect calls(late_lender([eve(), spare_for(emt("Wes"), 7, 21)]))
    == ["moves: Wes>M2 7-21, Ben>M1 7-19", eve_stays_on, ida]
}

test "a backfill's limit, leave and rest are judged on all of the longer duty" {
  var request = late_lender()
  request.people[2].spare_shifts = [hours(5, 19)]
  request.people[2].other_work = [hours(32, 44)]
  expect calls(request) == [ben_with_una, ida]

  match each(0..3) {
    0 => request.agreement.max_extended_duty -= 1us
    1 => request.people[2].leave = [hours(5, 6)]
    else => request.people[2].other_work[0].start -= 1us
  }

  expect calls(request) == [ben_with_vic, ida]
}

test "someone who comes in early as a backfill must be free for their own seat" {
  var request = late_lender([], [Crew { ..crew("N1", [seat("emt", "Oli")]), shift: hours(19, 23) }])
  expect calls(request) == [ben_with_una, ida]

  request.crews[0].shift = hours(7, 19)
  request.vacancy.declined = ["Una"]
  expect calls(request) == ["extension: Oli>M2 7-19 +7-19, Ben>M1 7-19", ida]
}

test "whoever could be extended to the vacant seat is never a backfill" {
  request = late_lender([spare_for(paramedic("Fay"), 9, 21)])
  expect calls(request) == ["extension: Fay>M1 7-19 +7-9", ben_with_una, ida]
}

test "chains by extension go by the extended person, before whoever takes the vacant seat" {
  m3 = Crew { ..crew("M3", [seat("emt", "Cal")]), shift: hours(7, 22) }
  var request = late_lender([paramedic("Cal")], [m3])
  request.people[2].other_work = [hours(32, 44)]
  request.people[1] = offered(paramedic("Ben"), 48)
  expect calls(request) == [ben_with_una, "extension: Vic>M3 7-22 +7-9 +21-22, Cal>M1 7-19", ida]
  expect told(request, "Cal").ends_with(
    "Comes after Ben, as that call's overtime is for Una (rather than Vic), "
      + "who has been offered less overtime (12h against 24h)."
  )
}

test "whoever is passed over as an extended backfill is told who came ahead" {
  expect told(late_lender(), "Vic")
    == "Vic {lacks} As a backfill on M2, comes after Una, "
      + "who has been offered less overtime (12h against 24h)."
  expect told(late_lender([spare_for(offered(emt("Wes"), 99), 7, 21)]), "Una")
    == "Una {lacks} As a backfill on M2, comes after Wes, as moves come before extensions."
}

test "nobody is in line for an extension that they couldn't work" {
  var request = late_lender()
  request.people[3].spare_shifts = [hours(9, 24)]
  request.vacancy.period = hours(7, 10)
  expect told(request, "Vic").ends_with("(17h against 16h).")

  request.people[3].spare_shifts = [hours(4, 10)]
  expect told(request, "Vic") == "Vic {lacks}"
}
