// The minimum call-out, for which someone off duty stays on after a short step.

import ../relief { call_order }
import ../src/availability { Clash }
import ../src/request { Crew, Period, Person, Request }
import ../src/samples {
  called, crew, emt, hour, hours, paramedic, reason_for, seat, sick_call, told,
}

// The minimum call-out is 4 hours, and the longest extended duty 16. The first person is Ida, a
// paramedic who is off duty.
fn sam_away(period: Period, others: [Person] = [], crews: [Crew] = []) -> Request {
  people: List<Person> = [paramedic("Ida")]
  var request = sick_call(people + others, crews)
  request.vacancy.period = period
  request.agreement.max_extended_duty = 16h
  request.agreement.min_call_out = 4h
  request
}

test "rest is measured from the end of the call-out" {
  var request = sam_away(hours(7, 9))
  request.people[0].other_work = [hours(-16, -4), hours(22, 30)]
  expect called(request) == ["Ida"]

  request.people[0].other_work[1].start -= 1us
  expect called(request).is_empty()

  request.people[0].other_work = [hours(21, 30)]
  expect reason_for(request, "Ida")
    == :rest_after(Clash { work: hours(21, 30), hours: hours(7, 11) })
  expect told(request, "Ida").starts_with("Ida starts work again 10h after their call-out,")

  request.agreement.min_call_out = 0s
  expect called(request) == ["Ida"]
}

test "rest before a call-out is still measured to the vacancy" {
  var request = sam_away(hours(7, 9))
  request.people[0].other_work = [hours(-10, 2)]
  expect told(request, "Ida").starts_with("Ida finishes work 5h before the vacancy,")
}

test "nobody is called in for hours that run into their leave" {
  var request = sam_away(hours(7, 9))
  request.people[0].leave = [hours(11, 48)]
  expect called(request) == ["Ida"]

  request.people[0].leave[0].start -= 1us
  expect reason_for(request, "Ida") == :on_leave(request.people[0].leave[0])
  expect told(request, "Ida") == "Ida is on leave during their call-out."
}

test "a shift that starts during the call-out isn't said to cover part of the vacancy" {
  var request = sam_away(hours(7, 9))
  request.people[0].spare_shifts = [hours(10, 22)]
  expect reason_for(request, "Ida")
    == :already_working(Clash { work: hours(10, 22), hours: hours(7, 11) })
  expect told(request, "Ida") == "Ida has other work during their call-out."
}

test "someone who is at work during the vacancy is told of that, whatever comes after it" {
  var request = sam_away(hours(7, 9))
  request.agreement.max_extended_duty = 0s
  request.people[0].spare_shifts = [hours(10, 12), hours(0, 8)]
  request.people[0].leave = [hours(10, 48)]
  expect reason_for(request, "Ida") == :partial_shift(hours(0, 8))
}

test "a shift with the same hours as a call-out isn't said to be one" {
  var request = sam_away(hours(7, 9))
  request.people[0].spare_shifts = [hours(7, 11)]
  request.people[0].other_work = [hours(21, 30)]
  expect told(request, "Ida").starts_with("Ida starts work again 10h after their shift,")

  request.people[0] = Person {
    ..paramedic("Ida"),
    spare_shifts: [hours(9, 11)],
    leave: [hours(10, 11)],
  }

  expect told(request, "Ida") == "Ida is on leave during the shift that would be extended."
}

// Sam is away from 16:00 to 17:00. M2, the first crew, has two paramedics, and Ben's seat only
// needs an EMT. The people are Ida, Oli, Ann, Ben and then the others.
fn with_m2(shift: Period, others: [Person] = []) -> Request {
  people: List<Person> = [emt("Oli"), paramedic("Ann"), paramedic("Ben")]
  m2 = Crew { ..crew("M2", [seat("paramedic", "Ann"), seat("emt", "Ben")]), shift }
  sam_away(hours(16, 17), people + others, [m2])
}

test "a backfill's rest and leave are judged on their whole call-out" {
  var request = with_m2(hours(6, 18))
  request.people[1].other_work = [hours(31, 43)]
  request.people[1].leave = [hours(20, 24)]
  expect called(request) == ["Ida", "Ben"]

  if each(true, false) {
    request.people[1].other_work[0].start -= 1us
  } else {
    request.people[1].leave[0].start -= 1us
  }

  expect called(request) == ["Ida"]
  expect reason_for(request, "Ben") == :no_backfill
}
