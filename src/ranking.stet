// The order that the staff agreement puts people in.

import ./calls { Call, Step, is_known_call, is_known_step }
import ./request { Person, Place, Priority, Request }
import ./rules

// Lower ranks come first. Fields are compared in the order that they're declared.
pub data Rank {
  misses: List<u8>,  // For each of the agreement's priorities, 0 if it's met and 1 if it isn't.
  offered_micros: i128,
  senior_since: Moment,
  id: Text,  // So that the answer doesn't depend on the order of the request.
}

pub Rank is Ordered

// Ranks a person among those who could take a seat in the same way.
pub fn rank_of(request: Request, person: Size, place: Place) -> Rank {
  require person < request.people.size and place.crew < request.crews.size
  claim is_rank_of(
    result,
    request.people[person],
    request.agreement.priorities,
    request.crews[place.crew].station,
  )

  rank_at(request.people[person], request.agreement.priorities, request.crews[place.crew].station)
}

pub fn rank_at(person: Person, priorities: [Priority], station: Str) -> Rank {
  claim is_rank_of(result, person, priorities, station)

  Rank {
    misses: priorities.map(priority => u8(if meets(person, priority, station) { 0 } else { 1 })),
    offered_micros: offered_micros(person),
    senior_since: person.senior_since,
    id: person.id,
  }
}

fn meets(person: Person, priority: Priority, station: Str) -> Bool {
  claim result == rules.has_priority(person, priority, station)

  match priority {
    :same_station => not station.is_empty() and person.home_station == station
    :group(name) => person.groups.has(name)
  }
}

// This isn't a Duration, because a sum of those is clamped, and could make a false tie.
fn offered_micros(person: Person) -> i128 {
  claim result == rules.overtime_offered(person)

  person.overtime_offers.sum(offer => i128((offer.end - offer.start).micros()))
}

// Returns the step that frees others by overtime or an extension, if the call has one.
pub fn overtime_backfill(call: Call) -> Step? {
  if call.way is :extension | :moves_with_overtime and call.steps.size > 1 {
    call.steps.first()
  } else {
    none
  }
}

// A call with such a backfill goes by that person first, and any other just by its own.
fn ranks_of(request: Request, call: Call, vacant: Place) -> (Rank, Rank) {
  require call.person < request.people.size and vacant.crew < request.crews.size
  require call.steps.all(
    step => step.person < request.people.size and step.to.crew < request.crews.size
  )

  own = rank_of(request, call.person, vacant)
  if overtime_backfill(call) is some(step) {
    (rank_of(request, step.person, step.to), own)
  } else {
    (own, own)
  }
}

pub fn sort_calls(edit calls: List<Call>, request: Request, vacant: Place) {
  proved require rules.is_seat(request, vacant)
  proved require every call in calls { is_known_call(request, call) }
  claim is_permutation(calls, old calls)
  claim rules.are_in_order(request, vacant, calls)

  calls.sort_by(call => (Int(call.way), call.steps.size, ranks_of(request, call, vacant)))
  prove every later in 0..calls.size {
    every earlier in 0..later {
      rules.may_precede(request, vacant, calls[earlier], calls[later])
    }
  } by {
    spec first = calls[earlier].person
    spec second = calls[later].person
    lower_rank_is_fair(
      rank_of(request, first, vacant),
      rank_of(request, second, vacant),
      request.agreement.priorities,
      request.people[first],
      request.crews[vacant.crew].station,
      request.people[second],
      request.crews[vacant.crew].station,
    )
    if overtime_backfill(calls[earlier]) is some(a) and overtime_backfill(calls[later]) is some(b) {
      steps_go_by_rank(request, a, b)
      steps_go_by_rank(request, b, a)
    }
  }
}

// ---- For the proofs ----

pub spec fn is_rank_of(rank: Rank, person: Person, priorities: [Priority], station: Str) -> Bool {
  rank.offered_micros == rules.overtime_offered(person)
    and rank.senior_since == person.senior_since
    and rank.id == person.id
    and rank.misses.size == priorities.size
    and every at, priority in priorities {
      rank.misses[at] == if rules.has_priority(person, priority, station) { 0 } else { 1 }
    }
}

pub proof fn lower_rank_is_fair(
  a: Rank,
  b: Rank,
  priorities: [Priority],
  first: Person,
  first_station: Str,
  second: Person,
  second_station: Str,
) {
  require is_rank_of(a, first, priorities, first_station)
  require is_rank_of(b, second, priorities, second_station)
  claim rules.is_fair(priorities, first, first_station, second, second_station) == not (b < a)

  deciding = priorities.find_where(priority => {
    rules.has_priority(first, priority, first_station)
      != rules.has_priority(second, priority, second_station)
  })

  if deciding is some(at) { prove a.misses[..at] == b.misses[..at] }
}

proof fn steps_go_by_rank(request: Request, first: Step, second: Step) {
  require is_known_step(request, first) and is_known_step(request, second)

  spec a = rank_of(request, first.person, first.to)
  spec b = rank_of(request, second.person, second.to)
  claim rules.may_step_precede(request, first, second) == not (b < a)

  lower_rank_is_fair(
    a,
    b,
    request.agreement.priorities,
    request.people[first.person],
    request.crews[first.to.crew].station,
    request.people[second.person],
    request.crews[second.to.crew].station,
  )
}
