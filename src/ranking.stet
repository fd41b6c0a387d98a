// The order that the staff agreement puts people in.

import ./calls { Call }
import ./request { Person, Place, Priority, Request }

// Lower ranks come first. Fields are compared in the order that they're declared.
pub data Rank {
  misses: List<Bool>,  // For each of the agreement's priorities, whether the person misses it.
  offered_micros: i128,
  senior_since: Moment,
  id: Text,  // So that the answer doesn't depend on the order of the request.
}

pub Rank is Ordered

// Ranks a person among those who could take a seat in the same way.
pub fn rank_of(request: Request, person: Size, place: Place) -> Rank {
  who = request.people[person]
  station = request.crews[place.crew].station
  Rank {
    misses: request.agreement.priorities.map(priority => not meets(who, priority, station)),
    offered_micros: offered_micros(who),
    senior_since: who.senior_since,
    id: who.id,
  }
}

fn meets(person: Person, priority: Priority, station: Str) -> Bool {
  match priority {
    :same_station => person.home_station == station
    :group(name) => person.groups.has(name)
  }
}

// This isn't a Duration, because a sum of those is clamped, and could make a false tie.
fn offered_micros(person: Person) -> i128 {
  person.overtime_offers.sum(offer => i128((offer.end - offer.start).micros()))
}

pub fn sort_calls(edit calls: List<Call>, request: Request, vacant: Place) {
  claim is_permutation(calls, old calls)

  calls.sort_by(call => (Int(call.way), call.steps.size, rank_of(request, call.person, vacant)))
}
