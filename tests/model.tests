// Compares the library with a slow model, which works hour by hour and tries every chain. The model
// is written from SPEC.md and NOTES.md, and must call nothing of the library's.

import random
import ../relief { call_order }
import ../src/request { Agreement, Crew, Period, Person, Priority, Request, Seat, Vacancy }
import ../src/samples { hour, hours }

fn hours_in(period: Period) -> List<Int> {
  var all = List<Int>()
  for at in (period.start - hour(0)) / 1h..(period.end - hour(0)) / 1h { all.push(at) }
  all
}

// A crew and a seat in it.
type At = (Int, Int)

data Duty { hours: List<Int>, is_spare: Bool = false, seat: At? = none }
data Move { who: Text, to: At, hours: List<Int> }

fn duties(request: Request, person: Person) -> List<Duty> {
  var all = person.other_work.map(period => Duty { hours: hours_in(period) })
  for period in person.spare_shifts { all.push(Duty { hours: hours_in(period), is_spare: true }) }
  for crew_at, crew in request.crews {
    for seat_at, seat in crew.seats {
      if seat.holder == person.id {
        all.push(Duty { hours: hours_in(crew.shift), seat: (crew_at, seat_at) })
      }
    }
  }

  all
}

// The vacancy is always in the first crew.
fn vacant(request: Request) -> At { (0, request.vacancy.seat) }

fn suits(request: Request, person: Person, seat: At, needed: [Int]) -> Bool {
  request.crews[seat.0].seats[seat.1].needs.all(need => person.qualifications.has(need))
    and not person.leave.flat_map(hours_in).any(at => needed.has(at))
}

// Returns the duty in which a person could work these hours. Overtime is a new one.
fn usable_duty(request: Request, person: Person, seat: At, needed: [Int]) -> Duty? {
  is_sick = request.crews[0].seats[request.vacancy.seat].holder == person.id
  if is_sick or request.vacancy.declined.has(person.id) { return none }
  if not suits(request, person, seat, needed) { return none }

  var others = duties(request, person), duty = Duty { hours: needed }
  rostered = others.find_where(each => {
    (each.is_spare or each.seat is not none) and needed.all(at => each.hours.has(at))
  })

  if rostered is some(at) { duty = others.remove(at) }
  rest = request.agreement.min_rest / 1h
  is_rested = others.all(other => other.hours.all(a => duty.hours.all(b => (a - b).abs() > rest)))
  if is_rested { duty } else { none }
}

fn has_sound_partners(request: Request, seat: At, needed: [Int]) -> Bool {
  for at, partner_seat in request.crews[seat.0].seats {
    if at == seat.1 { continue }

    partner = request.people.first_where(each => partner_seat.holder == each.id) else return false
    if not suits(request, partner, (seat.0, at), needed) { return false }

    busy = duties(request, partner).flat_map(duty => duty.hours)
    if needed.any(now => busy.count(each => each == now) != 1) { return false }
  }

  true
}

// Returns every chain that puts this person in the seat, starting with their own move.
fn chains_for(
  request: Request,
  person: Person,
  seat: At,
  needed: [Int],
  used: [Text],
) -> List<List<Move>> {
  duty = usable_duty(request, person, seat, needed) else return []
  own: List<Move> = [Move { who: person.id, to: seat, hours: needed }]
  left = duty.seat else return if duty.is_spare or used.is_empty() { [own] } else { [] }
  if used.size >= request.agreement.max_moves { return [] }

  vacancy = hours_in(request.vacancy.period)
  remaining = duty.hours.filter(at => at >= vacancy[0])
  if left.0 != 0 and not has_sound_partners(request, left, remaining) { return [] }

  var chains = List<List<Move>>()
  now_used: List<Text> = used + [person.id]
  for next in request.people {
    if now_used.has(next.id) { continue }
    if usable_duty(request, next, vacant(request), vacancy) is not none { continue }

    for rest in chains_for(request, next, left, remaining, now_used) { chains.push(own + rest) }
  }

  chains
}

fn standing(request: Request, move: Move) -> (List<Int>, Int, Moment, Text) {
  person = request.people.first_where(each => each.id == move.who) else panic("unknown person")
  preferences = request.agreement.priorities.map(priority => match priority {
    :same_station => if person.home_station == request.crews[move.to.0].station { 0 } else { 1 }
    :group(name) => if person.groups.has(name) { 0 } else { 1 }
  })

  (preferences, person.overtime_offers.flat_map(hours_in).size, person.senior_since, copy person.id)
}

fn expected_calls(request: Request) -> List<List<Move>> {
  vacancy = hours_in(request.vacancy.period)
  var on_duty = List<List<Move>>(), overtime = List<List<Move>>()
  for person in request.people {
    chains = chains_for(request, person, vacant(request), vacancy, [])
    best =
      chains.min_by(chain => (chain.size, chain.map(move => standing(request, move)))) else continue
    is_rostered = duties(request, person).any(duty => duty.hours.has(vacancy[0]))
    if is_rostered { on_duty.push(best) } else { overtime.push(best) }
  }

  on_duty.sorted_by(chain => (chain.size, standing(request, chain[0])))
    + overtime.sorted_by(chain => standing(request, chain[0]))
}

fn pick<T: Copy>(edit rng: random.Rng, choices: [T]) -> T { choices[rng.below(choices.size)] }

// Returns some work or leave, one time in `odds`.
fn rarely(edit rng: random.Rng, odds: Int) -> List<Period> {
  if rng.below(odds) != 0 { return [] }

  start = rng.below(40) - 10
  [hours(start, start + 1 + rng.below(8))]
}

// Makes a district in which few people can do each job, so that chains are often needed.
fn district(seed: u64) -> Request {
  var rng = random.new(seed)
  skills: List<Text> = ["a", "b", "c", "d"]
  stations: List<Text> = ["North", "South"]
  shifts = [hours(7, 15), hours(7, 15), hours(7, 15), hours(7, 15), hours(6, 16), hours(9, 17)]

  // In a ladder, the vacancy needs the last skill, and the spares start from the first.
  is_ladder = rng.below(3) > 0
  var people = List<Person>(), crews = List<Crew>()
  for at in 0..12 {
    skill = if is_ladder and at >= 7 { 0 } else { rng.below(4) }
    extra_skills = if is_ladder and at < 7 { 1 } else { rng.below(2) }
    people.push(Person {
      id: "{rng.below(10)}-{at}",
      home_station: pick(edit rng, stations),
      senior_since: hour(-rng.below(3)),
      qualifications: skills[skill..min(skill + 1 + extra_skills, 4)],
      groups: if rng.below(2) == 0 { ["part-time"] } else { [] },
      spare_shifts: if at >= 7 and rng.below(3) > 0 { [pick(edit rng, shifts)] } else { [] },
      other_work: rarely(edit rng, 8),
      leave: rarely(edit rng, 8),
      overtime_offers: rarely(edit rng, 2) + rarely(edit rng, 4),
    })
  }

  var next = 0
  while next < 7 {
    var seats = List<Seat>()
    for _ in 0..1 + rng.below(2) {
      holder = people[if rng.below(20) == 0 { rng.below(12) } else { next }]
      need = pick(edit rng, if rng.below(20) == 0 { skills } else { holder.qualifications })
      seats.push(Seat { needs: [need], holder: if rng.below(20) == 0 { none } else { holder.id } })
      next += 1
    }

    station = pick(edit rng, stations)
    crews.push(Crew { id: "M{next}", station, shift: pick(edit rng, shifts), seats })
  }

  seat = rng.below(crews[0].seats.size)
  if is_ladder { crews[0].seats[seat].needs = ["d"] }

  shift = crews[0].shift
  period = Period { start: shift.start + 1h * rng.below(3), end: shift.end - 1h * rng.below(2) }
  var priorities: List<Priority> = [:same_station, :group("part-time")]
  rng.shuffle(edit priorities)
  priorities.truncate(rng.below(3))
  declined = people.filter(_ => rng.below(15) == 0).map(person => person.id)
  Request {
    vacancy: Vacancy { crew: crews[0].id, seat, period, declined },
    agreement: Agreement { min_rest: 1h * (1 + rng.below(6)), max_moves: rng.below(5), priorities },
    crews,
    people,
  }
}

// Returns how many steps each call has.
fn compare(request: Request) -> List<Int> {
  order = call_order(request)
  calls = order.calls.map(call => call.steps.reversed().map(step => Move {
    who: request.people[step.person].id,
    to: (step.to.crew, step.to.seat),
    hours: hours_in(step.period),
  }))

  expect calls == expected_calls(request)

  // Someone is skipped for want of a move just if they could otherwise have taken the seat.
  vacancy = hours_in(request.vacancy.period)
  for skip in order.skipped {
    duty = usable_duty(request, request.people[skip.person], vacant(request), vacancy)
    expect (duty is not none) == (skip.reason is :crew_short | :no_backfill)
  }

  for at, person in request.people { expect order.explanations[at].starts_with("{person.id} ") }
  calls.map(call => call.size)
}

test "any district gets the model's calls" (seed: u64) { _ = compare(district(seed)) }

test "the model is met on districts that need long chains" {
  set_time_limit(120s)
  var sizes = List<Int>()
  for seed in 0..20_000 { sizes.extend(compare(district(u64(seed)))) }
  for steps in 1..=4 { expect sizes.count(size => size == steps) >= 10 }
}

test "the order of the request's people makes no difference" (seed: u64) {
  request = district(seed)
  reversed = Request { ..request, people: request.people.reversed() }
  expect call_order(reversed).explanations.reversed() == call_order(request).explanations
}
