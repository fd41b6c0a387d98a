import ./src/calls { Step }
import ./src/request { Person, Place }
import ./src/samples { day_shift, called, emt, hours, paramedic, reason_for, sick_call, spare }

test "spare staff are called before anyone is offered overtime" {
  list = call_order(sick_call([paramedic("Ann"), spare(paramedic("Bob"))]))
  to = Place { crew: 0, seat: 0 }
  step = Step { person: 1, source: :spare(0), to, period: day_shift(), overtime: [] }
  on_overtime = Step { ..step, person: 0, source: :off_duty, overtime: [day_shift()] }

  expect list.calls == [
    Call { person: 1, way: :spare, steps: [step] },
    Call { person: 0, way: :overtime, steps: [on_overtime] },
  ]
}

test "when nobody can cover, the list is empty and everyone has a reason" {
  list = call_order(sick_call([]))
  expect list.calls.is_empty()
  expect list.skipped
    == [Skip { person: 0, reason: :absent }, Skip { person: 1, reason: :unqualified("paramedic") }]
}

test "a seat takes every qualification that it needs" {
  var request = sick_call([paramedic("Ann"), paramedic("Bob")])
  request.crews[0].seats[0].needs.push("driver")
  request.people[1].qualifications.push("driver")
  expect called(request) == ["Bob"]
  expect reason_for(request, "Ann") == :unqualified("driver")
}

test "leave only matters if it overlaps the vacancy" {
  request = sick_call([
    Person { ..paramedic("Ann"), leave: [hours(18, 48)] },
    Person { ..paramedic("Bob"), leave: [hours(-48, 7), hours(19, 48)] },
  ])

  expect called(request) == ["Bob"]
  expect reason_for(request, "Ann") == :on_leave(hours(18, 48))
}

test "a seat that nobody held can be covered" {
  var request = sick_call([])
  request.crews[0].seats[0].holder = none
  expect called(request) == ["Sam"]
}

test "a request that makes no sense gets no list" {
  expect call_order(sick_call([emt("Pat")])) fails :duplicate_person("Pat")
}
