// The minimum call-out, for which someone off duty stays on after a short step.

import ../relief { call_order }
import ../src/availability { Clash }
import ../src/request { Crew, Period, Person, Request }
import ../src/samples {
  called, calls, crew, emt, hour, hours, offered, paramedic, reason_for, seat, sick_call, spare,
  told, with_m2,
}

// The minimum call-out is 4 hours, and the longest extended duty 16. The first person is Ida, a
// paramedic who is off duty.
fn sam_away(period: Period, others: [Person] = [], crews: [Crew] = []) -> Request {
  people: List<Person> = [paramedic("Ida")]
  var request = sick_call(people + others, crews)
  request.vacancy.period = period
  request.agreement.max_extended_duty = 16h
  request.agreement.min_call_out = 4h
  request
}

const ida_for_four = "overtime: Ida>M1 7-9 +7-11"
const offered_overtime = "Ida is off duty, qualified and rested, and can be offered overtime"
const minimum = "4h, which is the agreement's minimum call-out"
const first = "Comes first, having been offered 0h of overtime."

test "two hours in the seat are four hours of overtime" {
  var request = sam_away(hours(7, 9))
  expect calls(request) == [ida_for_four]
  expect told(request, "Ida") == "{offered_overtime} for {minimum}. {first}"

  request.agreement.min_call_out = 0s
  expect calls(request) == ["overtime: Ida>M1 7-9 +7-9"]
  expect told(request, "Ida") == "{offered_overtime}. {first}"

  request.agreement.min_call_out = -1h
  expect call_order(request) fails :negative_call_out
}

test "a step that's only just short of the minimum is lengthened" {
  period = Period { start: hour(7), end: hour(11) - each(1m, 1us) }
  request = sam_away(period)
  step = call_order(request).calls[0].steps[0]
  expect step.period == period and step.overtime == [hours(7, 11)]
  expect told(request, "Ida") == "{offered_overtime} for {minimum}. {first}"
}

test "a step that's at least the minimum is left alone" {
  end = each(11, 19)
  request = sam_away(hours(7, end))
  expect call_order(request).calls[0].steps[0].overtime == [hours(7, end)]
  expect told(request, "Ida") == "{offered_overtime}. {first}"
}

test "a call-out may end after the crew's shift" {
  expect calls(sam_away(hours(17, 19))) == ["overtime: Ida>M1 17-19 +17-21"]
}

test "the minimum is nothing to a spare or an extension, or to the order" {
  people = [spare(paramedic("Gil")), paramedic("Nia"), offered(paramedic("Gus"), 12)]
  night = Crew { ..crew("N1", [seat("paramedic", "Nia")]), shift: hours(-5, 7) }
  expect calls(sam_away(hours(7, 9), people, [night])) == [
    "spare: Gil>M1 7-9",
    "extension: Nia>M1 7-9 +7-9",
    ida_for_four,
    "overtime: Gus>M1 7-9 +7-11",
  ]
}

test "the longest extended duty doesn't limit a call-out" {
  var request = sam_away(hours(7, 9))
  request.agreement.max_extended_duty = 1h
  expect calls(request) == [ida_for_four]
}

test "rest is measured from the end of the call-out" {
  var request = sam_away(hours(7, 9))
  request.people[0].other_work = [hours(-16, -4), hours(22, 30)]
  expect called(request) == ["Ida"]

  request.people[0].other_work[1].start -= 1us
  expect called(request).is_empty()

  request.people[0].other_work = [hours(21, 30)]
  expect reason_for(request, "Ida")
    == :rest_after(Clash { work: hours(21, 30), hours: hours(7, 11) })
  expect told(request, "Ida").starts_with("Ida starts work again 10h after their call-out,")

  request.agreement.min_call_out = 0s
  expect called(request) == ["Ida"]
}

test "rest before a call-out is still measured to the vacancy" {
  var request = sam_away(hours(7, 9))
  request.people[0].other_work = [hours(-10, 2)]
  expect told(request, "Ida").starts_with("Ida finishes work 5h before the vacancy,")
}

test "nobody is called in for hours that run into their leave" {
  var request = sam_away(hours(7, 9))
  request.people[0].leave = [hours(11, 48)]
  expect called(request) == ["Ida"]

  request.people[0].leave[0].start -= 1us
  expect reason_for(request, "Ida") == :on_leave(request.people[0].leave[0])
  expect told(request, "Ida") == "Ida is on leave during their call-out."
}

test "a shift that starts during the call-out isn't said to cover part of the vacancy" {
  var request = sam_away(hours(7, 9))
  request.people[0].spare_shifts = [hours(10, 22)]
  expect reason_for(request, "Ida")
    == :already_working(Clash { work: hours(10, 22), hours: hours(7, 11) })
  expect told(request, "Ida") == "Ida has other work during their call-out."
}

test "someone who is at work during the vacancy is told of that, whatever comes after it" {
  var request = sam_away(hours(7, 9))
  request.agreement.max_extended_duty = 0s
  request.people[0].spare_shifts = [hours(10, 12), hours(0, 8)]
  request.people[0].leave = [hours(10, 48)]
  expect reason_for(request, "Ida") == :partial_shift(hours(0, 8))
}

test "a shift with the same hours as a call-out isn't said to be one" {
  var request = sam_away(hours(7, 9))
  request.people[0].spare_shifts = [hours(7, 11)]
  request.people[0].other_work = [hours(21, 30)]
  expect told(request, "Ida").starts_with("Ida starts work again 10h after their shift,")

  request.people[0] = Person {
    ..paramedic("Ida"),
    spare_shifts: [hours(9, 11)],
    leave: [hours(10, 11)],
  }

  expect told(request, "Ida") == "Ida is on leave during the shift that would be extended."
}

// Sam is away from 16:00 to 17:00, and M2 has this shift. The people are Ann, Ben, Ida and Oli.
fn short_vacancy(m2_shift: Period) -> Request {
  with_m2(sam_away(hours(16, 17), [emt("Oli")]), m2_shift)
}

test "a backfill gets the minimum too, and the mover gets no overtime" {
  ida = "overtime: Ida>M1 16-17 +16-20"
  short = short_vacancy(hours(6, 18))
  expect calls(short) == [ida, "moves_with_overtime: Oli>M2 16-18 +16-20, Ben>M1 16-17"]
  expect told(short, "Ben").starts_with(
    "Ben can leave a seat on M2 once Oli (on overtime for {minimum}) takes a seat on M2."
  )

  long = short_vacancy(hours(9, 21))
  expect calls(long) == [ida, "moves_with_overtime: Oli>M2 16-21 +16-21, Ben>M1 16-17"]
  expect told(long, "Ben").contains("Oli (on overtime for 5h) takes")
}

test "a backfill's rest and leave are judged on their whole call-out" {
  var request = short_vacancy(hours(6, 18))
  request.people[3].other_work = [hours(31, 43)]
  request.people[3].leave = [hours(20, 24)]
  expect called(request) == ["Ida", "Ben"]

  if each(true, false) {
    request.people[3].other_work[0].start -= 1us
  } else {
    request.people[3].leave[0].start -= 1us
  }

  expect called(request) == ["Ida"]
  expect reason_for(request, "Ben") == :no_backfill
}
