// Compares the library with a slow model, which works hour by hour and tries every chain. The model
// is written from SPEC.md and NOTES.md, and must call nothing of the library's.

import ../relief { call_order }
import ../src/request { Period, Person, Request }
import ../src/samples { hour }
import ./districts { busy_district, district }

fn hours_in(period: Period) -> List<Int> {
  var all = List<Int>()
  for at in (period.start - hour(0)) / 1h..(period.end - hour(0)) / 1h { all.push(at) }
  all
}

// A crew and a seat in it.
type At = (Int, Int)

data Duty { hours: List<Int>, is_spare: Bool = false, seat: At? = none }
data Move { who: Text, to: At, hours: List<Int> }

fn duties(request: Request, person: Person) -> List<Duty> {
  var all = person.other_work.map(period => Duty { hours: hours_in(period) })
  for period in person.spare_shifts { all.push(Duty { hours: hours_in(period), is_spare: true }) }
  for crew_at, crew in request.crews {
    for seat_at, seat in crew.seats {
      if seat.holder == person.id {
        all.push(Duty { hours: hours_in(crew.shift), seat: (crew_at, seat_at) })
      }
    }
  }

  all
}

fn vacant(request: Request) -> At {
  crew =
    request.crews.find_where(each => each.id == request.vacancy.crew) else panic("unknown crew")
  (crew, request.vacancy.seat)
}

fn is_sick(request: Request, person: Person) -> Bool {
  (crew, seat) = vacant(request)
  request.crews[crew].seats[seat].holder == person.id
}

fn suits(request: Request, person: Person, seat: At, needed: [Int]) -> Bool {
  request.crews[seat.0].seats[seat.1].needs.all(need => person.qualifications.has(need))
    and not person.leave.flat_map(hours_in).any(at => needed.has(at))
}

// Returns the duty in which a person could work these hours. Overtime is a new one.
fn usable_duty(request: Request, person: Person, seat: At, needed: [Int]) -> Duty? {
  if is_sick(request, person) or request.vacancy.declined.has(person.id) { return none }
  if not suits(request, person, seat, needed) { return none }

  var others = duties(request, person), duty = Duty { hours: needed }
  rostered = others.find_where(each => {
    (each.is_spare or each.seat is not none) and needed.all(at => each.hours.has(at))
  })

  if rostered is some(at) { duty = others.remove(at) }
  rest = request.agreement.min_rest / 1h
  is_rested = others.all(other => other.hours.all(a => duty.hours.all(b => (a - b).abs() > rest)))
  if is_rested { duty } else { none }
}

fn has_sound_partners(request: Request, seat: At, needed: [Int]) -> Bool {
  if seat.0 == vacant(request).0 { return true }

  for at, partner_seat in request.crews[seat.0].seats {
    if at == seat.1 { continue }

    partner = request.people.first_where(each => partner_seat.holder == each.id) else return false
    if not suits(request, partner, (seat.0, at), needed) { return false }

    busy = duties(request, partner).flat_map(duty => duty.hours)
    if needed.any(now => busy.count(each => each == now) != 1) { return false }
  }

  true
}

// Returns every chain that puts this person in the seat, starting with their own move.
fn chains_for(
  request: Request,
  person: Person,
  seat: At,
  needed: [Int],
  used: [Text],
) -> List<List<Move>> {
  duty = usable_duty(request, person, seat, needed) else return []
  own: List<Move> = [Move { who: person.id, to: seat, hours: needed }]
  left = duty.seat else return if duty.is_spare or used.is_empty() { [own] } else { [] }
  if used.size >= request.agreement.max_moves { return [] }

  vacancy = hours_in(request.vacancy.period)
  remaining = duty.hours.filter(at => at >= vacancy[0])
  if not has_sound_partners(request, left, remaining) { return [] }

  var chains = List<List<Move>>()
  now_used: List<Text> = used + [person.id]
  for next in request.people {
    if now_used.has(next.id) { continue }
    if usable_duty(request, next, vacant(request), vacancy) is not none { continue }

    for rest in chains_for(request, next, left, remaining, now_used) { chains.push(own + rest) }
  }

  chains
}

fn standing(request: Request, move: Move) -> (List<Int>, Int, Moment, Text) {
  person = request.people.first_where(each => each.id == move.who) else panic("unknown person")
  preferences = request.agreement.priorities.map(priority => match priority {
    :same_station => if person.home_station == request.crews[move.to.0].station { 0 } else { 1 }
    :group(name) => if person.groups.has(name) { 0 } else { 1 }
  })

  (preferences, person.overtime_offers.flat_map(hours_in).size, person.senior_since, copy person.id)
}

fn expected_calls(request: Request) -> List<List<Move>> {
  vacancy = hours_in(request.vacancy.period)
  var on_duty = List<List<Move>>(), overtime = List<List<Move>>()
  for person in request.people {
    chains = chains_for(request, person, vacant(request), vacancy, [])
    best =
      chains.min_by(chain => (chain.size, chain.map(move => standing(request, move)))) else continue
    is_rostered = duties(request, person).any(duty => duty.hours.has(vacancy[0]))
    if is_rostered { on_duty.push(best) } else { overtime.push(best) }
  }

  on_duty.sorted_by(chain => (chain.size, standing(request, chain[0])))
    + overtime.sorted_by(chain => standing(request, chain[0]))
}

// Returns how many steps each call has.
fn compare(request: Request) -> List<Int> {
  order = call_order(request)
  calls = order.calls.map(call => call.steps.reversed().map(step => Move {
    who: request.people[step.person].id,
    to: (step.to.crew, step.to.seat),
    hours: hours_in(step.period),
  }))

  expect calls == expected_calls(request)

  // Someone is skipped for want of a move just if they could otherwise have taken the seat.
  vacancy = hours_in(request.vacancy.period)
  for skip in order.skipped {
    duty = usable_duty(request, request.people[skip.person], vacant(request), vacancy)
    expect (duty is not none) == (skip.reason is :crew_short | :no_backfill)
  }

  for at, person in request.people { expect order.explanations[at].starts_with("{person.id} ") }
  calls.map(call => call.size)
}

test "any district gets the model's calls" (seed: u64) {
  _ = compare(district(seed))
  _ = compare(busy_district(seed))
}

test "the model is met on districts that need long chains" {
  set_time_limit(120s)
  var sizes = List<Int>()
  for seed in 0..20_000 { sizes.extend(compare(district(u64(seed)))) }
  for steps in 1..=4 { expect sizes.count(size => size == steps) >= 10 }
}

test "the model is met on busy districts" {
  set_time_limit(120s)
  var sizes = List<Int>()
  for seed in 0..10_000 { sizes.extend(compare(busy_district(u64(seed)))) }
  for steps in 1..=3 { expect sizes.count(size => size == steps) >= 10 }
}

test "the order of the request's people makes no difference" (seed: u64) {
  request = each(district(seed), busy_district(seed))
  reversed = Request { ..request, people: request.people.reversed() }
  expect call_order(reversed).explanations.reversed() == call_order(request).explanations
}
