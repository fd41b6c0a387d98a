// Moves with overtime, in which someone off duty takes a chain's first step.

import ../src/request { Crew, Period, Person, Request }
import ../src/samples {
  calls, crew, emt, hour, hours, offered, paramedic, reason_for, seat, senior, sick_call, spare,
  told, with_m2,
}

// Oli is an EMT who is off duty. The people are Ann, Ben, Oli and then the others.
fn morning(others: [Person] = [], crews: [Crew] = []) -> Request {
  people: List<Person> = [offered(emt("Oli"), 12)]
  with_m2(sick_call(people + others, crews))
}

const ben_with_oli = "moves_with_overtime: Oli>M2 7-19 +7-19, Ben>M1 7-19"
const ben_with_una = "moves_with_overtime: Una>M2 7-19 +7-19, Ben>M1 7-19"
const lacks = "lacks the qualification paramedic, which the vacant seat needs."

test "an EMT on overtime frees a paramedic" {
  request = morning()
  expect calls(request) == [ben_with_oli]
  expect reason_for(request, "Ann") == :no_backfill
  expect reason_for(request, "Oli") == :unqualified("paramedic")
  expect told(request, "Oli") == "Oli {lacks} Is wanted as a backfill, first in call 1."
}

test "plain overtime comes first, and the backfill is whoever has been offered least" {
  var request = morning([offered(paramedic("Ida"), 48), emt("Una")])
  expect calls(request) == ["overtime: Ida>M1 7-19 +7-19", ben_with_una]
  expect told(request, "Ben")
    == "Ben can leave a seat on M2 once Una (on overtime for 12h) takes a seat on M2. "
      + "Comes after Ida, as offers of overtime come before moves with overtime."
  expect told(request, "Oli")
    == "Oli {lacks} As a backfill on M2, comes after Una, "
      + "who has been offered less overtime (0h against 12h)."

  request.vacancy.declined = ["Ida", "Una"]
  expect calls(request) == [ben_with_oli]
}

test "the overtime runs to the end of the lending crew's shift, and needs rest after that" {
  var request = morning([Person { ..emt("Una"), other_work: [hours(31, 43)] }])
  request.crews[0].shift = hours(7, 21)
  expect calls(request) == ["moves_with_overtime: Oli>M2 7-21 +7-21, Ben>M1 7-19"]
  expect told(request, "Una") == "Una {lacks}"

  request.people[3].other_work = [hours(32, 44)]
  expect calls(request) == ["moves_with_overtime: Una>M2 7-21 +7-21, Ben>M1 7-19"]
}

test "a seat, a spare shift or leave after the vacancy can rule out the longer overtime" {
  var request = morning()
  request.crews[0].shift = hours(7, 21)
  tomorrow = Period { start: hour(32) - 1us, end: hour(44) }
  match each(0..3) {
    0 => request.crews.push(Crew { ..crew("M3", [seat("emt", "Oli")]), shift: tomorrow })
    1 => request.people[2].spare_shifts = [tomorrow]
    else => request.people[2].leave = [hours(20, 21)]
  }

  expect calls(request).is_empty()
  expect reason_for(request, "Ben") == :no_backfill
}

// M3 has two paramedics too, and Cal's seat only needs an EMT.
fn with_m3(others: [Person] = []) -> Request {
  people: List<Person> = [paramedic("Dee"), paramedic("Cal")]
  morning(others + people, [crew("M3", [seat("paramedic", "Dee"), seat("emt", "Cal")])])
}

test "calls go by the person on overtime, before whoever takes the vacant seat" {
  var request = with_m3([Person { ..emt("Una"), other_work: [hours(31, 43)] }])
  request.crews[1].shift = hours(7, 21)
  request.people[1] = offered(paramedic("Ben"), 24)
  expect calls(request) == [ben_with_una, "moves_with_overtime: Oli>M3 7-21 +7-21, Cal>M1 7-19"]
  expect told(request, "Ben")
    == "Ben can leave a seat on M2 once Una (on overtime for 12h) takes a seat on M2. "
      + "Comes first, with Una having been offered 0h of overtime."
  expect told(request, "Cal")
    == "Cal can leave a seat on M3 once Oli (on overtime for 14h) takes a seat on M3. "
      + "Comes after Ben, as that call's overtime is for Una (rather than Oli), "
      + "who has been offered less overtime (0h against 12h)."

  request.people[3] = senior(offered(request.people[3], 12))
  expect told(request, "Cal").ends_with(
    "Una (rather than Oli), who has been offered the same overtime (12h) and is more senior."
  )
}

test "with the same person on overtime, whoever takes the vacant seat decides" {
  var request = with_m3()
  request.people[1] = offered(paramedic("Ben"), 24)
  expect calls(request) == ["moves_with_overtime: Oli>M3 7-19 +7-19, Cal>M1 7-19", ben_with_oli]
  expect told(request, "Ben")
    .ends_with("Comes after Cal, who has been offered less overtime (0h against 24h).")
}

test "the priorities of the person on overtime are judged for each call's seat" {
  var request = with_m3()
  request.people[1] = offered(paramedic("Ben"), 24)
  request.people[2].home_station = "East"
  request.crews[0].station = "East"
  request.agreement.priorities = [:same_station]
  expect calls(request) == [ben_with_oli, "moves_with_overtime: Oli>M3 7-19 +7-19, Cal>M1 7-19"]
  expect told(request, "Cal").ends_with(
    "Comes after Ben, as that call's overtime is for Oli (on M2 rather than M3), "
      + "who has priority for being based at East."
  )
}

// Eve, who is spare, can only replace Cal, who can replace Ben.
fn with_spare_driver(others: [Person] = [], crews: [Crew] = []) -> Request {
  people: List<Person> = [
    paramedic("Dee"),
    Person { ..emt("Cal"), qualifications: ["emt", "driver"] },
    Person { ..spare(emt("Eve")), qualifications: ["driver"] },
  ]

  m3 = crew("M3", [seat("paramedic", "Dee"), seat("driver", "Cal")])
  morning(people + others, [m3] + crews)
}

test "someone whom a spare can free keeps that chain, though overtime would take fewer moves" {
  var request = with_spare_driver()
  expect calls(request) == ["moves: Eve>M3 7-19, Cal>M2 7-19, Ben>M1 7-19"]

  request.agreement.max_moves = 1
  expect calls(request) == [ben_with_oli]
}

// Ben is the only one who can replace Fay, and from a spare that would take three moves.
test "a chain with overtime may pass through someone whom a spare could free" {
  var request = with_spare_driver([paramedic("Fay")], [crew("M4", [seat("rescue", "Fay")])])
  request.people[1].qualifications = ["emt", "rescue"]
  expect calls(request) == ["moves_with_overtime: Oli>M2 7-19 +7-19, Ben>M4 7-19, Fay>M1 7-19"]
}

test "someone whom overtime could free is told who comes ahead of them for a later seat" {
  gil = Person { ..offered(emt("Gil"), 6), qualifications: ["emt", "rescue"] }
  crews = [crew("M4", [seat("rescue", "Fay")]), crew("M5", [seat("emt", "Gil")])]
  var request = morning([paramedic("Fay"), gil], crews)
  request.people[1].qualifications = ["emt", "rescue"]
  expect told(request, "Gil")
    == "Gil {lacks} As a backfill on M4, comes after Ben, "
      + "who has been offered less overtime (0h against 6h)."
}

test "overtime makes no move that the limit forbids, or that a short crew can't spare" {
  var request = morning()
  request.agreement.max_moves = 0
  expect calls(request).is_empty()

  request.agreement.max_moves = 2
  request.people[0].leave = [hours(15, 19)]
  expect calls(request).is_empty()
  expect reason_for(request, "Ben") == :crew_short
}
