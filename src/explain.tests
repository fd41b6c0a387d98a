import ../relief { call_order }
import ./request { Person, Seat }
import ./samples { crew, emt, hours, offered, paramedic, seat, senior, sick_call, spare, with_m2 }

test "each call says why it comes after the one before" {
  var request = sick_call([
    spare(paramedic("Ann")),
    Person { ..offered(paramedic("Bob"), 24), groups: ["part-time"] },
    senior(offered(paramedic("Cat"), 8)),
    offered(paramedic("Dan"), 8),
    offered(paramedic("Eve"), 8),
    offered(paramedic("Fay"), 12),
    Person { ..paramedic("Gil"), home_station: "South" },
  ])

  request.agreement.priorities = [:group("part-time"), :same_station]
  said = call_order(request).explanations
  off = "is off duty, qualified and rested, and can be offered overtime. Comes after"
  expect said[0]
    == "Ann is spare, qualified and rested. Comes first, having been offered 0h of overtime."
  expect said[1] == "Bob {off} Ann, as spare staff come before offers of overtime."
  expect said[2] == "Cat {off} Bob, who has priority for being in the group part-time."
  expect said[3] == "Dan {off} Cat, who has been offered the same overtime (8h) and is more senior."
  expect said[4]
    == "Eve {off} Dan, who ties on overtime offered (8h) and on seniority, and has the lower id."
  expect said[5] == "Fay {off} Eve, who has been offered less overtime (8h against 12h)."
  expect said[6] == "Gil {off} Fay, who has priority for being based at North."
}

test "a chain is spelled out, and backfills hear where they stand" {
  request = sick_call(
    [
      paramedic("Ann"),
      paramedic("Ben"),
      Person { ..emt("Dan"), qualifications: ["driver"] },
      spare(emt("Eve")),
      spare(offered(emt("Fay"), 6)),
      emt("Gil"),
      emt("Off"),
    ],
    [
      crew("M2", [seat("driver", "Ann")]),
      crew("M3", [seat("emt", "Dan")]),
      crew("M4", [seat("emt", "Ben")]),
      crew("M5", [seat("emt", "Gil")]),
    ],
  )

  said = call_order(request).explanations
  lacks = "lacks the qualification paramedic, which the vacant seat needs."
  expect said[0]
    == "Ann can leave a seat on M2 once Eve (spare) takes a seat on M3, "
      + "and then Dan (from M3) takes a seat on M2. "
      + "Comes after Ben, who can get there with fewer moves."
  expect said[2] == "Dan {lacks} Is wanted as a backfill, first in call 2."
  expect said[3] == "Eve {lacks} Is wanted as a backfill, first in call 1."
  expect said[4]
    == "Fay {lacks} As a backfill on M4, comes after Eve, "
      + "who has been offered less overtime (0h against 6h)."
  expect said[5]
    == "Gil {lacks} As a backfill on M4, comes after Eve, who can get there with fewer moves."
  expect said[6] == "Off {lacks}"
}

test "nobody is in line for a backfill that would take too many moves" {
  var request = sick_call(
    [paramedic("Ben"), spare(emt("Eve")), emt("Gil")],
    [crew("M2", [seat("emt", "Ben")]), crew("M3", [seat("emt", "Gil")])],
  )

  request.agreement.max_moves = 1
  expect call_order(request).explanations[2]
    == "Gil lacks the qualification paramedic, which the vacant seat needs."
}

// Only Dan can replace Gil, so Gil can't be the one who replaces Dan.
test "nobody is in line for the seat of the person who would have to free them" {
  dan = Person { ..emt("Dan"), qualifications: ["emt", "driver"] }
  var request = sick_call(
    [paramedic("Ben"), dan, spare(emt("Eve")), Person { ..dan, id: "Gil" }],
    [
      crew("M2", [seat("driver", "Ben")]),
      crew("M3", [seat("emt", "Dan")]),
      crew("M4", [seat("driver", "Gil")]),
    ],
  )

  request.agreement.max_moves = 9
  expect call_order(request).explanations[3]
    == "Gil lacks the qualification paramedic, which the vacant seat needs. "
      + "As a backfill on M2, comes after Dan, who can get there with fewer moves."
}

test "each reason for skipping someone is put into words" {
  var request = sick_call(
    [
      paramedic("Ann"),
      Person { ..paramedic("Bob"), spare_shifts: [hours(7, 12)] },
      Person { ..paramedic("Cat"), other_work: [hours(9, 17)] },
      Person { ..paramedic("Dan"), other_work: [hours(-10, 2)] },
      Person { ..paramedic("Eve"), other_work: [hours(23, 31)] },
      Person { ..paramedic("Fay"), leave: [hours(0, 24)] },
      paramedic("Gil"),
      paramedic("Hal"),
    ],
    [
      crew("M2", [seat("emt", "Gil"), Seat { needs: [], holder: none }]),
      crew("M3", [seat("emt", "Hal")]),
    ],
  )

  request.vacancy.declined = ["Ann"]
  rest = "and wouldn't get the 11h of rest that the agreement requires"
  expect call_order(request).explanations == [
    "Ann has already said no, or couldn't be reached.",
    "Bob has a shift that covers only part of the vacancy.",
    "Cat has other work at the same time.",
    "Dan finishes work 5h before the vacancy, {rest} before going on duty.",
    "Eve starts work again 4h after the vacancy, {rest} after coming off duty.",
    "Fay is on leave during the vacancy.",
    "Gil is on a crew that's short of a qualified member at some point before its shift ends, "
      + "so can't be moved.",
    "Hal can't be moved, as there's no backfill within the agreement's limit of 2 moves, "
      + "leaving aside anyone who could take the vacant seat.",
    "Sam is the one who is absent.",
    "Pat lacks the qualification paramedic, which the vacant seat needs.",
  ]
}

test "someone whose two shifts span the vacancy isn't said to be off for part of it" {
  ann = Person { ..paramedic("Ann"), spare_shifts: [hours(7, 13), hours(13, 19)] }
  expect call_order(sick_call([ann])).explanations[0]
    == "Ann has a shift that covers only part of the vacancy."
}

test "a crew that will be short this evening isn't said to be short already" {
  var request = with_m2(sick_call([spare(emt("Eve"))]))
  request.people[0].leave = [hours(18, 19)]
  request.vacancy.period = hours(7, 9)
  expect call_order(request).explanations[1]
    == "Ben is on a crew that's short of a qualified member at some point before its shift ends, "
      + "so can't be moved."
}

test "a clash with someone's shift is measured from that shift, and not from the vacancy" {
  var request = sick_call([
    Person { ..spare(paramedic("Eve")), other_work: [hours(-10, -2)] },
    Person { ..spare(paramedic("Fay")), other_work: [hours(28, 36)] },
    Person { ..spare(paramedic("Gil")), other_work: [hours(8, 10)] },
  ])

  request.vacancy.period = hours(13, each(16, 19))
  said = call_order(request).explanations
  rest = "and wouldn't get the 11h of rest that the agreement requires"
  expect said[0] == "Eve finishes work 9h before their shift, {rest} before going on duty."
  expect said[1] == "Fay starts work again 9h after their shift, {rest} after coming off duty."
  expect said[2] == "Gil has other work during their shift."
}

expect length((7h + 30m).micros()) == "7h 30m"
expect length((11h - 1s).micros()) == "10h 59m 59s"
expect length((11h - 1us).micros()) == "10h 59m 59.999999s"
expect length((11h + 1us).micros()) == "11h 0.001ms"

fn micros_in(word: Str) -> Int {
  for (unit, micros) in [("ms", 1_000), ("s", 1_000_000), ("m", 60_000_000), ("h", 3_600_000_000)] {
    number = word.strip_suffix(unit) else continue
    (whole, fraction) = number.cut('.')
    digits = fraction else ""
    return ("{whole}{digits}".to_int() else panic("not a number")) * micros / 10.pow(digits.size)
  }

  panic("no unit")
}

test "a length can be read back to the microsecond" (count: u32) {
  micros = Int(count) * each(1, 1_000, 1_000_000, 60_000_000)
  expect length(micros).words().map(micros_in).sum() == micros
}
