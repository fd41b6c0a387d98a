// Compares the library with a slow model, which works hour by hour and tries every chain. The model
// is written from SPEC.md, README.md and NOTES.md, and must call nothing of the library's.

import ../relief { call_order }
import ../src/availability { Clash, Reason }
import ../src/calls { Way }
import ../src/request { Period, Person, Request }
import ../src/samples { hour, hours }
import ./districts { Kind, district }

pub fn hours_in(period: Period) -> List<Int> {
  var all = List<Int>()
  for at in (period.start - hour(0)) / 1h..(period.end - hour(0)) / 1h { all.push(at) }
  all
}

fn period_of(all: [Int]) -> Period { hours(all[0], all[all.size - 1] + 1) }

// A crew and a seat in it.
pub type At = (Int, Int)

pub data Duty {
  hours: List<Int>,
  is_spare: Bool = false,
  seat: At? = none,
  added: List<Int> = [],      // Those of the hours that extend a shift.
  is_unbroken: Bool = false,  // It's the whole of a duty, whose parts are listed too.
}

pub data Move { who: Text, to: At, hours: List<Int>, is_overtime: Bool, extra: List<Int> }

fn Duty.is_shift(self) -> Bool { @is_spare or @seat is not none or not @added.is_empty() }

fn Duty.is_shift_for(self, needed: [Int]) -> Bool {
  @is_shift() and needed.all(at => @hours.has(at))
}

// This is 0 if they share an hour, and 1 if they meet.
fn distance(first: [Int], second: [Int]) -> Int {
  first.flat_map(a => second.map(b => (a - b).abs())).min() else panic("no hours")
}

// Returns the duty that a shift would become, if it's one that may be extended to these hours.
pub fn Duty.extended(self, request: Request, needed: [Int]) -> Duty? {
  if request.agreement.max_extended_duty == 0s or @is_shift_for(needed) { return none }

  from_vacancy = distance(@hours, hours_in(request.vacancy.period))
  is_near_spare = @is_spare and from_vacancy <= 1
  is_next_seat = @seat is not none and from_vacancy == 1 and distance(@hours, needed) == 1
  if not (is_near_spare or is_next_seat) { return none }

  added = needed.filter(at => not @hours.has(at))
  Duty { hours: (@hours + added).sorted(), added }
}

fn is_too_long(request: Request, duty: Duty) -> Bool {
  1h * duty.hours.size > request.agreement.max_extended_duty
}

// Someone off duty who is called in for these hours stays on until the minimum is up.
pub fn call_out(request: Request, needed: [Int]) -> Duty {
  var all = copy needed
  while 1h * all.size < request.agreement.min_call_out { all.push(all[all.size - 1] + 1) }
  Duty { hours: all }
}

pub fn has_no_shift_to_use(request: Request, person: Person) -> Bool {
  vacancy = hours_in(request.vacancy.period)
  duties(request, person)
    .all(duty => not duty.is_shift_for(vacancy) and duty.extended(request, vacancy) is none)
}

// Returns the hours of the last unbroken duty that has all of a shift's.
fn unbroken_hours(person: Person, shift: [Int]) -> List<Int>? {
  person.unbroken_duties.map(hours_in).last_where(duty => shift.all(at => duty.has(at)))
}

// Returns all that a person is on duty for, if they work a shift as it is or as it's extended.
fn whole_duty(person: Person, shift: Duty, worked: Duty) -> Duty {
  more = (unbroken_hours(person, shift.hours) else []).filter(at => not worked.hours.has(at))
  Duty { ..worked, hours: (worked.hours + more).sorted() }
}

// Returns each way in which a person's other duties stop them from working from a shift. Those in
// the same unbroken duty need no rest, but can have them elsewhere.
fn hindrances(
  request: Request,
  person: Person,
  shift: Duty,
  worked: Duty,
  others: [Duty],
  needed: [Int],
) -> List<Reason> {
  whole = whole_duty(person, shift, worked)
  unbroken = unbroken_hours(person, shift.hours) else return clashes(request, whole, others)
  is_extended = not worked.added.is_empty()
  is_move = shift.seat is not none and not is_extended

  var found = List<Reason>(), separate = List<Duty>()
  for other in others {
    is_joined = other.hours.all(at => unbroken.has(at)) and (is_move or not other.is_spare)
    if not is_joined { separate.push(other) }

    is_elsewhere = if other.is_unbroken {
      other.hours == unbroken and not shift.is_spare and worked.added.any(at => unbroken.has(at))
    } else {
      not other.is_spare
        and distance(other.hours, if shift.is_spare { needed } else { worked.hours[..] }) == 0
    }

    if is_elsewhere {
      clash = Clash { work: period_of(other.hours), hours: period_of(whole.hours), is_extended }
      found.push(:already_working(clash))
    }
  }

  if found.is_empty() { clashes(request, whole, separate) } else { found }
}

pub fn duties(request: Request, person: Person) -> List<Duty> {
  var all = person.other_work.map(period => Duty { hours: hours_in(period) })
  for period in person.unbroken_duties {
    all.push(Duty { hours: hours_in(period), is_unbroken: true })
  }

  for period in person.spare_shifts {
    shift = hours_in(period)
    all.push(Duty { hours: unbroken_hours(person, shift) else shift, is_spare: true })
  }

  for crew_at, crew in request.crews {
    for seat_at, seat in crew.seats {
      if seat.holder == person.id {
        all.push(Duty { hours: hours_in(crew.shift), seat: (crew_at, seat_at) })
      }

      for cover in seat.covers {
        if cover.person == person.id { all.push(Duty { hours: hours_in(cover.period) }) }
      }
    }
  }

  all
}

pub fn vacant(request: Request) -> At {
  crew =
    request.crews.find_where(each => each.id == request.vacancy.crew) else panic("unknown crew")
  (crew, request.vacancy.seat)
}

fn is_sick(request: Request, person: Person) -> Bool {
  (crew, seat) = vacant(request)
  first_hour = hours_in(request.vacancy.period)[0]
  var due = copy request.crews[crew].seats[seat].holder
  for cover in request.crews[crew].seats[seat].covers {
    if hours_in(cover.period).has(first_hour) { due = cover.person }
  }

  due == person.id
}

fn is_covered(request: Request, seat: At, needed: [Int]) -> Bool {
  covers = request.crews[seat.0].seats[seat.1].covers
  covers.any(cover => distance(hours_in(cover.period), needed) == 0)
}

fn suits(request: Request, person: Person, seat: At, needed: [Int]) -> Bool {
  request.crews[seat.0].seats[seat.1].needs.all(need => person.qualifications.has(need))
    and not person.leave.flat_map(hours_in).any(at => needed.has(at))
}

// Returns the duty in which a person could work these hours. Overtime is a new one.
fn usable_duty(request: Request, person: Person, seat: At, needed: [Int]) -> Duty? {
  if is_sick(request, person) or request.vacancy.declined.has(person.id) { return none }
  if not suits(request, person, seat, needed) { return none }

  all = duties(request, person)
  for at, shift in all {
    worked = if shift.is_shift_for(needed) {
      shift
    } else {
      shift.extended(request, needed) else continue
    }

    whole = whole_duty(person, shift, worked)
    if not worked.added.is_empty()
        and (is_too_long(request, whole) or not suits(request, person, seat, whole.hours)) {
      continue
    }

    others = all[..at] + all[at + 1..]
    if hindrances(request, person, shift, worked, others, needed).is_empty() { return worked }
  }

  duty = call_out(request, needed)
  rest = request.agreement.min_rest / 1h
  is_rested = all.all(other => other.hours.all(a => duty.hours.all(b => (a - b).abs() > rest)))
  if is_rested and suits(request, person, seat, duty.hours) { duty } else { none }
}

pub fn may_leave(request: Request, person: Person, seat: At, needed: [Int]) -> Bool {
  if is_covered(request, seat, needed) { return false }
  if person.leave.flat_map(hours_in).any(at => needed.has(at)) { return false }
  if seat.0 == vacant(request).0 { return true }

  for at, partner_seat in request.crews[seat.0].seats {
    if at == seat.1 { continue }
    if is_covered(request, (seat.0, at), needed) { return false }

    partner = request.people.first_where(each => partner_seat.holder == each.id) else return false
    if not suits(request, partner, (seat.0, at), needed) { return false }

    // Being spare or on duty doesn't keep them from a seat that's part of the same duty.
    unbroken = unbroken_hours(partner, hours_in(request.crews[seat.0].shift)) else []
    busy = duties(request, partner)
      .filter(
        duty => not ((duty.is_spare or duty.is_unbroken)
          and duty.hours.all(now => unbroken.has(now)))
      )
      .flat_map(duty => duty.hours)
    if needed.any(now => busy.count(each => each == now) != 1) { return false }
  }

  true
}

// Returns every chain that puts this person in the seat, starting with their own move.
pub fn chains_for(
  request: Request,
  person: Person,
  seat: At,
  needed: [Int],
  used: [Text],
) -> List<List<Move>> {
  duty = usable_duty(request, person, seat, needed) else return []
  extra = if duty.is_shift() { duty.added[..] } else { duty.hours[..] }
  own: List<Move> = [
    Move { who: person.id, to: seat, hours: needed, is_overtime: not duty.is_shift(), extra },
  ]
  left = duty.seat else return [own]
  if used.size >= request.agreement.max_moves { return [] }

  vacancy = hours_in(request.vacancy.period)
  remaining = duty.hours.filter(at => at >= vacancy[0])
  if not may_leave(request, person, left, remaining) { return [] }

  var chains = List<List<Move>>()
  now_used: List<Text> = used + [person.id]
  for next in request.people {
    if now_used.has(next.id) { continue }
    if usable_duty(request, next, vacant(request), vacancy) is not none { continue }

    for rest in chains_for(request, next, left, remaining, now_used) { chains.push(own + rest) }
  }

  chains
}

pub fn person_of(request: Request, move: Move) -> Person {
  request.people.first_where(each => each.id == move.who) else panic("unknown person")
}

pub fn standing(request: Request, move: Move) -> (List<Int>, Int, Moment, Text) {
  person = person_of(request, move)
  preferences = request.agreement.priorities.map(priority => match priority {
    :same_station => if person.home_station == request.crews[move.to.0].station { 0 } else { 1 }
    :group(name) => if person.groups.has(name) { 0 } else { 1 }
  })

  (preferences, person.overtime_offers.flat_map(hours_in).size, person.senior_since, copy person.id)
}

pub fn has_overtime(chain: [Move]) -> Bool { chain.any(move => move.is_overtime) }

pub fn has_extension(chain: [Move]) -> Bool {
  chain.any(move => not move.is_overtime and not move.extra.is_empty())
}

// Spare staff, moves, extension, overtime and moves with overtime are 0, 1, 2, 3 and 4.
pub fn way_of(chain: [Move]) -> Int {
  if has_extension(chain) { return 2 }
  (if has_overtime(chain) { 3 } else { 0 }) + if chain.size > 1 { 1 } else { 0 }
}

pub fn best_chain(request: Request, chains: [List<Move>]) -> List<Move>? {
  chains.min_by(chain => {
    (
      has_overtime(chain),
      has_extension(chain),
      chain.size,
      chain.map(move => standing(request, move)),
    )
  })
}

pub fn expected_calls(request: Request) -> List<List<Move>> {
  vacancy = hours_in(request.vacancy.period)
  calls = request.people.filter_map(person => {
    best_chain(request, chains_for(request, person, vacant(request), vacancy, []))
  })

  calls.sorted_by(chain => {
    on_overtime =
      chain.filter(move => not move.extra.is_empty()).map(move => standing(request, move))
    (way_of(chain), chain.size, on_overtime, standing(request, chain[0]))
  })
}

// Returns each way in which other duties stop a person from working this one.
fn clashes(request: Request, duty: Duty, others: [Duty]) -> List<Reason> {
  var found = List<Reason>()
  distances = others.map(other => distance(other.hours, duty.hours))

  for at, other in others {
    if distances[at] != distances.min() or distances[at] > request.agreement.min_rest / 1h {
      continue
    }

    is_extended = not duty.added.is_empty()
    clash = Clash { work: period_of(other.hours), hours: period_of(duty.hours), is_extended }
    found.push(
      if distances[at] > 0 {
        if other.hours[0] < duty.hours[0] { :rest_before(clash) } else { :rest_after(clash) }
      } else if other.is_shift()
          and not duty.is_shift()
          and distance(other.hours, hours_in(request.vacancy.period)) == 0 {
        :partial_shift(clash.work)
      } else {
        :already_working(clash)
      }
    )
  }

  found
}

// Returns each thing that rules out an extended duty. Leave comes before anything else.
fn bars_to_extension(
  request: Request,
  person: Person,
  shift: Duty,
  longer: Duty,
  others: [Duty],
) -> List<Reason> {
  duty = whole_duty(person, shift, longer)
  leave = person.leave.filter(period => distance(hours_in(period), duty.hours) == 0)
  if not leave.is_empty() { return leave.map(period => Reason.on_leave(period)) }

  var found = hindrances(request, person, shift, longer, others, hours_in(request.vacancy.period))
  if is_too_long(request, duty) { found.push(:too_long(period_of(duty.hours))) }
  found
}

// Returns each thing that rules out a call-out. Work during the vacancy comes first, and then
// leave.
fn bars_to_call_out(request: Request, person: Person, all: [Duty]) -> List<Reason> {
  vacancy = hours_in(request.vacancy.period)
  duty = call_out(request, vacancy)
  at_once = all.filter(other => distance(other.hours, vacancy) == 0)
  if not at_once.is_empty() { return clashes(request, duty, at_once) }

  leave = person.leave.filter(period => distance(hours_in(period), duty.hours) == 0)
  if leave.is_empty() {
    clashes(request, duty, all)
  } else {
    leave.map(period => :on_leave(period))
  }
}

// Returns every reason that could truly be given for skipping a person.
fn true_reasons(request: Request, person: Person) -> List<Reason> {
  vacancy = hours_in(request.vacancy.period)
  seat = vacant(request)
  var reasons = List<Reason>()
  if is_sick(request, person) { reasons.push(:absent) }
  if request.vacancy.declined.has(person.id) { reasons.push(:declined) }
  for leave in person.leave {
    if hours_in(leave).any(at => vacancy.has(at)) { reasons.push(:on_leave(leave)) }
  }

  for need in request.crews[seat.0].seats[seat.1].needs {
    if not person.qualifications.has(need) { reasons.push(:unqualified(need)) }
  }

  // Whatever the roster shows, someone who is away can't be said to be at work.
  if reasons.any(reason => reason is :on_leave(_)) { return reasons }

  all = duties(request, person)
  is_on_duty = all.any(duty => duty.is_shift_for(vacancy))
  if has_no_shift_to_use(request, person) { reasons.extend(bars_to_call_out(request, person, all)) }

  for at, duty in all {
    if duty.is_shift_for(vacancy) {
      reasons.extend(hindrances(request, person, duty, duty, all[..at] + all[at + 1..], vacancy))
    } else if not is_on_duty and duty.extended(request, vacancy) is some(longer) {
      reasons.extend(bars_to_extension(request, person, duty, longer, all[..at] + all[at + 1..]))
    }
  }

  // Someone is skipped for want of a move only if they could otherwise have taken the seat.
  if usable_duty(request, person, seat, vacancy) is some(duty) and duty.seat is some(left) {
    if not may_leave(request, person, left, duty.hours.filter(at => at >= vacancy[0])) {
      reasons.push(:crew_short)
    } else if chains_for(request, person, seat, vacancy, []).is_empty() {
      reasons.push(:no_backfill)
    }
  }

  reasons
}

// Returns each call's way, and how many steps it has.
fn compare(request: Request) -> List<(Way, Int)> {
  order = call_order(request)
  calls = order.calls.map(call => call.steps.reversed().map(step => Move {
    who: request.people[step.person].id,
    to: (step.to.crew, step.to.seat),
    hours: hours_in(step.period),
    is_overtime: step.source is :off_duty,
    extra: step.overtime.flat_map(hours_in),
  }))

  expect calls == expected_calls(request)
  expect order.calls.map(call => Int(call.way)) == calls.map(call => way_of(call))

  for skip in order.skipped {
    expect true_reasons(request, request.people[skip.person]).has(skip.reason)
  }

  for at, person in request.people { expect order.explanations[at].starts_with("{person.id} ") }
  order.calls.map(call => (call.way, call.steps.size))
}

// Compares this many districts of one kind.
fn compare_many(kind: Kind, count: Int) -> List<(Way, Int)> {
  var calls = List<(Way, Int)>()
  for seed in 0..count { calls.extend(compare(district(kind, u64(seed)))) }
  calls
}

fn expect_chains_up_to(most_steps: Int, way: Way, calls: [(Way, Int)]) {
  expect calls.count(call => call.1 == 1) >= 10
  for steps in 2..=most_steps { expect calls.count(call => call == (way, steps)) >= 10 }
}

test "any district gets the model's calls" (seed: u64) {
  for kind in Kind.all { _ = compare(district(kind, seed)) }
}

test "the model is met on districts that need long chains" {
  set_time_limit(120s)
  expect_chains_up_to(4, :moves, compare_many(:plain, 20_000))
}

test "the model is met on districts with nearby work" {
  set_time_limit(120s)
  expect_chains_up_to(3, :moves, compare_many(:nearby_work, 10_000))
}

test "the model is met on districts that need overtime" {
  set_time_limit(120s)
  expect_chains_up_to(4, :moves_with_overtime, compare_many(:few_spares, 20_000))
}

test "the model is met on districts that need extensions" {
  set_time_limit(120s)
  calls = compare_many(:shifts_to_extend, 20_000)
  expect calls.count(call => call == (:extension, 1)) >= 10
  expect_chains_up_to(4, :extension, calls)
}

test "the model is met on districts with a minimum call-out" {
  set_time_limit(120s)
  expect_chains_up_to(4, :moves_with_overtime, compare_many(:minimum_call_out, 20_000))
}

test "the model is met on districts with cover" {
  set_time_limit(120s)
  calls = compare_many(:cover, 20_000)
  expect_chains_up_to(3, :moves, calls)
  expect_chains_up_to(3, :extension, calls)
}

test "the model is met on districts with unbroken duties" {
  set_time_limit(120s)
  calls = compare_many(:unbroken_duties, 20_000)
  expect_chains_up_to(3, :moves, calls)
  expect_chains_up_to(3, :extension, calls)
}

test "the order of the request's people makes no difference" (seed: u64) {
  request = district(each(Kind.all), seed)
  reversed = Request { ..request, people: request.people.reversed() }
  expect call_order(reversed).explanations.reversed() == call_order(request).explanations
}

test "a minimum call-out that the vacancy meets makes no difference" (seed: u64) {
  request = district(each(:nearby_work, :few_spares, :shifts_to_extend), seed)
  var with_minimum = copy request
  with_minimum.agreement.min_call_out = each(1us, request.vacancy.period.length())
  expect call_order(with_minimum) == call_order(request)
}

// A blank says that there's no station, so it must rank people as a name that nobody shares would.
test "nobody gains from a station that's left blank" {
  for seed in 0..2_000 {
    var blank = district(:plain, u64(seed)), named = district(:plain, u64(seed))
    for at, person in district(:plain, u64(seed)).people {
      if person.home_station != "South" { continue }

      blank.people[at].home_station = ""
      named.people[at].home_station = "home of {person.id}"
    }

    for edit crew in blank.crews {
      if crew.station == "South" { crew.station = "" }
    }

    expect call_order(blank) == call_order(named)
  }
}
