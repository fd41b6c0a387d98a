import ../relief { call_order }
import ./request { Cover, Crew, Person, Seat }
import ./samples {
  called, calls, crew, emt, hours, offered, paramedic, reason_for, seat, sick_call, spare, with_m2,
}

// Ann needs a driver to replace her. Dan is one, and Eve can replace him.
fn two_moves() -> Request {
  dan = Person { ..emt("Dan"), qualifications: ["emt", "driver"] }
  crews = [crew("M2", [seat("driver", "Ann")]), crew("M3", [seat("emt", "Dan")])]
  sick_call([paramedic("Ann"), dan, spare(emt("Eve"))], crews)
}

test "a spare EMT frees a paramedic, but not the only one that an ambulance has" {
  request = with_m2(sick_call([spare(emt("Eve"))]))
  expect calls(request) == ["moves: Eve>M2 7-19, Ben>M1 7-19"]
  expect reason_for(request, "Ann") == :no_backfill
}

test "moves come after spare staff and before overtime" {
  request =
    with_m2(sick_call([paramedic("Off"), spare(emt("Eve")), spare(offered(paramedic("Cat"), 99))]))
  expect calls(request)
    == ["spare: Cat>M1 7-19", "moves: Eve>M2 7-19, Ben>M1 7-19", "overtime: Off>M1 7-19 +7-19"]
}

test "nobody who could go straight to the vacant seat is a backfill" {
  expect calls(with_m2(sick_call([paramedic("Cat")]))) == ["overtime: Cat>M1 7-19 +7-19"]
  expect calls(with_m2(sick_call([spare(paramedic("Cat"))]))) == ["spare: Cat>M1 7-19"]
}

test "a chain is no longer than the agreement allows" {
  var request = two_moves()
  request.agreement.max_moves = each(2, Int.max_value())
  expect calls(request) == ["moves: Eve>M3 7-19, Dan>M2 7-19, Ann>M1 7-19"]

  request.agreement.max_moves = each(0, 1)
  expect reason_for(request, "Ann") == :no_backfill
}

test "a shorter chain comes first, whatever the hours offered" {
  var request = two_moves()
  request.people.push(offered(paramedic("Ben"), 99))
  request.crews.push(crew("M4", [seat("emt", "Ben")]))
  expect called(request) == ["Ben", "Ann"]
}

test "the backfill is whoever ranks first, and then the next if they say no" {
  var request = with_m2(sick_call([spare(offered(emt("Eve"), 12)), spare(emt("Fay"))]))
  expect calls(request) == ["moves: Fay>M2 7-19, Ben>M1 7-19"]

  request.vacancy.declined = ["Fay"]
  expect calls(request) == ["moves: Eve>M2 7-19, Ben>M1 7-19"]
}

test "a backfill's station is compared with that of the seat they fill" {
  fay = Person { ..spare(offered(emt("Fay"), 12)), home_station: "South" }
  var request = with_m2(sick_call([spare(emt("Eve")), fay]))
  request.agreement.priorities = [:same_station]
  expect calls(request) == ["moves: Fay>M2 7-19, Ben>M1 7-19"]
}

test "a backfill has to be rested, and able to stay to the end of the shift" {
  var request = with_m2(sick_call([spare(emt("Eve"))]))
  request.crews[0].shift = hours(7, 21)
  expect calls(request).is_empty()

  request.people[2].spare_shifts = [hours(7, 21)]
  expect call_order(request).calls[0].steps.map(step => step.period) == [hours(7, 21), hours(7, 19)]

  if each(true, false) {
    request.people[2].leave = [hours(20, 21)]
  } else {
    request.people[2].other_work = [hours(31, 43)]
  }

  expect calls(request).is_empty()
}

test "a crew that's already short lends nobody" {
  var request = with_m2(sick_call([spare(emt("Eve"))]))
  request.vacancy.declined = ["Ann"]  // Or she'd be offered overtime once she has no seat.
  match each(0..5) {
    0 => request.crews[0].seats[0].holder = none
    1 => request.crews[0].seats[0].holder = "Sam"
    2 => request.people[0].qualifications = ["emt"]
    3 => request.people[0].leave = [hours(12, 14)]
    else => request.people[0].other_work = [hours(12, 14)]
  }

  expect calls(request).is_empty()
  expect reason_for(request, "Ben") == :crew_short
}

test "the sick person's partner can change seats" {
  var request = sick_call([spare(emt("Eve"))])
  request.people[2] = paramedic("Pat")
  expect calls(request) == ["moves: Eve>M1 7-19, Pat>M1 7-19"]
}

test "nobody leaves a seat that they'll be away from, even on the vacant crew" {
  var request = with_m2(sick_call([spare(emt("Eve")), emt("Oli")]))
  request.people[5] = paramedic("Pat")
  request.vacancy.period = hours(9, 11)
  request.people[1].leave = [hours(7, 9), hours(19, 21)]
  expect called(request) == ["Ben", "Pat"]

  if each(true, false) {
    request.people[1].leave = [hours(18, 19)]
    request.people[5].leave = [hours(11, 12)]
  } else {
    request.crews[0].seats[1].covers = [Cover { person: "Oli", period: hours(18, 19) }]
    request.crews[1].seats[1].covers = [Cover { person: "Oli", period: hours(11, 12) }]
  }

  expect calls(request).is_empty()
  expect reason_for(request, each("Ben", "Pat")) == :crew_short
}

test "people who could only replace each other aren't moved" {
  crews = [crew("M2", [seat("emt", "Ann")]), crew("M3", [seat("emt", "Dan")])]
  var request = sick_call([paramedic("Ann"), emt("Dan")], crews)
  request.agreement.max_moves = Int.max_value()
  expect calls(request).is_empty()
}
