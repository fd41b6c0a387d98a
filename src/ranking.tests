import ./samples { called, hours, offered, paramedic, senior, sick_call, spare }

test "the fewest overtime hours offered come first, however senior the others are" {
  ann = senior(offered(paramedic("Ann"), 24))
  bob = offered(offered(offered(paramedic("Bob"), 4), 4), 4)
  expect called(sick_call([ann, bob, paramedic("Cat")])) == ["Cat", "Bob", "Ann"]
}

test "seniority breaks a tie, and then the id does" {
  people = [paramedic("Bob"), senior(paramedic("Cat")), paramedic("Ann")]
  expect called(sick_call(people)) == ["Cat", "Ann", "Bob"]
  expect called(sick_call(people.reversed())) == ["Cat", "Ann", "Bob"]
}

test "spare staff are ranked in the same way, and all come before overtime" {
  ann = spare(offered(paramedic("Ann"), 36))
  bob = spare(offered(paramedic("Bob"), 12))
  expect called(sick_call([ann, bob, senior(paramedic("Cat"))])) == ["Bob", "Ann", "Cat"]
}

test "the agreement's priorities come before hours, in the order that it lists them" {
  var request = sick_call([
    Person { ..paramedic("Far"), home_station: "South" },
    offered(paramedic("Near"), 12),
    Person { ..offered(paramedic("Part"), 24), home_station: "South", groups: ["part-time"] },
    Person { ..offered(paramedic("Both"), 36), groups: ["part-time"] },
  ])

  request.agreement.priorities = [:group("part-time"), :same_station]
  expect called(request) == ["Both", "Part", "Near", "Far"]

  request.agreement.priorities.reverse()
  expect called(request) == ["Both", "Near", "Part", "Far"]
}

test "a priority doesn't put overtime ahead of spare staff" {
  var request =
    sick_call([paramedic("Ann"), Person { ..spare(paramedic("Bob")), home_station: "" }])
  request.agreement.priorities = [:same_station]
  expect called(request) == ["Bob", "Ann"]
}

test "huge totals are still told apart" {
  ages = hours(-100_000_000, 100_000_000)
  ann = Person { ..paramedic("Ann"), overtime_offers: List.filled(21, ages) }
  bob = Person { ..paramedic("Bob"), overtime_offers: List.filled(20, ages) }
  expect called(sick_call([ann, bob])) == ["Bob", "Ann"]
}

test "having no home station gives no priority on an ambulance that has no station" {
  bob = Person { ..offered(paramedic("Bob"), 50), home_station: "" }
  var request = sick_call([paramedic("Ann"), bob])
  request.crews[0].station = ""
  request.agreement.priorities = [:same_station]
  expect called(request) == ["Ann", "Bob"]
}
