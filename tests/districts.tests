// Draws districts for the tests that compare the library with a model.

import random
import ../src/request { Agreement, Cover, Crew, Period, Person, Priority, Request, Seat, Vacancy }
import ../src/samples { hour, hours }

// Each kind is named for what it adds to a plain district. Later kinds build on earlier ones.
pub type Kind =
  | plain
  | nearby_work
  | few_spares
  | shifts_to_extend
  | minimum_call_out
  | cover
  | unbroken_duties

pub fn district(kind: Kind, seed: u64) -> Request {
  match kind {
    :plain => plain(seed)
    :nearby_work => with_nearby_work(seed)
    :few_spares => with_few_spares(seed)
    :shifts_to_extend => with_shifts_to_extend(seed)
    :minimum_call_out => with_minimum_call_out(seed)
    :cover => with_cover(seed)
    :unbroken_duties => with_unbroken_duties(seed)
  }
}

fn pick<T: Copy>(edit rng: random.Rng, choices: [T]) -> T { choices[rng.below(choices.size)] }

// Returns some work or leave, one time in `odds`.
fn rarely(edit rng: random.Rng, odds: Int) -> List<Period> {
  if rng.below(odds) != 0 { return [] }

  start = rng.below(40) - 10
  [hours(start, start + 1 + rng.below(8))]
}

// Makes a district in which few people can do each job, so that chains are often needed.
fn plain(seed: u64) -> Request {
  var rng = random.new(seed)
  skills: List<Text> = ["a", "b", "c", "d"]
  stations: List<Text> = ["North", "South"]
  shifts = [hours(7, 15), hours(7, 15), hours(7, 15), hours(7, 15), hours(6, 16), hours(9, 17)]

  // In a ladder, the vacancy needs the last skill, and the spares start from the first.
  is_ladder = rng.below(3) > 0
  var people = List<Person>(), crews = List<Crew>()
  for at in 0..12 {
    skill = if is_ladder and at >= 7 { 0 } else { rng.below(4) }
    extra_skills = if is_ladder and at < 7 { 1 } else { rng.below(2) }
    people.push(Person {
      id: "{rng.below(10)}-{at}",
      home_station: pick(edit rng, stations),
      senior_since: hour(-rng.below(3)),
      qualifications: skills[skill..min(skill + 1 + extra_skills, 4)],
      groups: if rng.below(2) == 0 { ["part-time"] } else { [] },
      spare_shifts: if at >= 7 and rng.below(3) > 0 { [pick(edit rng, shifts)] } else { [] },
      other_work: rarely(edit rng, 8),
      leave: rarely(edit rng, 8),
      overtime_offers: rarely(edit rng, 2) + rarely(edit rng, 4),
    })
  }

  var next = 0
  while next < 7 {
    var seats = List<Seat>()
    for _ in 0..1 + rng.below(2) {
      holder = people[if rng.below(20) == 0 { rng.below(12) } else { next }]
      need = pick(edit rng, if rng.below(20) == 0 { skills } else { holder.qualifications })
      seats.push(Seat { needs: [need], holder: if rng.below(20) == 0 { none } else { holder.id } })
      next += 1
    }

    station = pick(edit rng, stations)
    crews.push(Crew { id: "M{next}", station, shift: pick(edit rng, shifts), seats })
  }

  seat = rng.below(crews[0].seats.size)
  if is_ladder { crews[0].seats[seat].needs = ["d"] }

  shift = crews[0].shift
  period = Period { start: shift.start + 1h * rng.below(3), end: shift.end - 1h * rng.below(2) }
  var priorities: List<Priority> = [:same_station, :group("part-time")]
  rng.shuffle(edit priorities)
  priorities.truncate(rng.below(3))
  declined = people.filter(_ => rng.below(15) == 0).map(person => person.id)
  Request {
    vacancy: Vacancy { crew: crews[0].id, seat, period, declined },
    agreement: Agreement { min_rest: 1h * (1 + rng.below(6)), max_moves: rng.below(5), priorities },
    crews,
    people,
  }
}

// Adds what a plain district lacks: several periods of work near the vacancy, shifts that meet or
// overlap, seats with two needs, short vacancies, and a vacant crew that isn't the first.
fn with_nearby_work(seed: u64) -> Request {
  var request = plain(seed), rng = random.new(~seed)
  for edit person in request.people {
    if rng.below(3) > 0 { continue }

    person.other_work.extend(rarely(edit rng, 2) + rarely(edit rng, 2))
    person.spare_shifts.extend(rarely(edit rng, 4))
    person.leave.extend(rarely(edit rng, 4))
    rng.shuffle(edit person.spare_shifts)
  }

  for edit crew in request.crews {
    if rng.below(6) == 0 { crew.seats[0].needs.push("b") }
  }

  for shift in rarely(edit rng, 2) {
    seats = [Seat { needs: [], holder: pick(edit rng, request.people).id }]
    request.crews.push(Crew { id: "N1", station: "North", shift, seats })
  }

  request.vacancy.period.end -= 1h * rng.below(4)
  rng.shuffle(edit request.crews)
  request
}

// Sends most spares home, and qualifies more of the crews for the vacancy, so that several calls
// often rest on overtime. Some people have work soon after, which only the longer shifts are near.
fn with_few_spares(seed: u64) -> Request {
  var request = plain(seed), rng = random.new(~seed)
  back_at = request.vacancy.period.end + request.agreement.min_rest
  for edit person in request.people[..7] {
    if rng.below(5) == 0 { person.qualifications.push_unique("d") }
  }

  // Chains are longest when people hold seats below their best skill.
  for edit crew in request.crews[1..] {
    for edit seat in crew.seats {
      holder = request.people.first_where(person => seat.holder == person.id) else continue
      seat.needs = holder.qualifications[..1]
    }
  }

  for edit person in request.people[7..] {
    if rng.below(4) > 0 { person.spare_shifts.clear() }
    if rng.below(4) == 0 {
      person.other_work.push(Period { start: back_at + 1h * rng.below(3), end: back_at + 8h })
    }
  }

  request
}

// Allows extension, as a rule, and gives most of the spares and those off duty a shift or a seat
// near the vacancy. Some have leave or work that only an extended duty would be near.
fn with_shifts_to_extend(seed: u64) -> Request {
  var rng = random.new(seed ^ 0x5555)
  var request = if rng.below(4) == 0 { with_nearby_work(seed) } else { with_few_spares(seed) }
  request.agreement.max_extended_duty = 1h * pick(edit rng, [0, 8, 9, 10, 11, 12, 14, 24])

  Period { start, end } = request.vacancy.period
  for edit person in request.people[7..] {
    if rng.below(4) == 0 {
      person.qualifications.push_unique(pick(edit rng, ["b", "d"]))
    }

    length = 1h * (1 + rng.below(4))
    gap = 1h * pick(edit rng, [0, 0, 0, 0, 1, -1])
    shift = match rng.below(4) {
      0 => Period { start: start - gap - length, end: start - gap }
      1 => Period { start: end + gap, end: end + gap + length }
      2 => Period { start: start + 1h * (rng.below(3) - 1), end: end + 1h * (rng.below(3) - 1) }
      else => continue
    }

    if shift.start == shift.end { continue }
    if rng.below(8) > 0 { person.spare_shifts.clear() }
    if rng.below(3) > 0 {
      person.spare_shifts.push(shift)
    } else {
      seats = [Seat { needs: [], holder: person.id }, Seat { needs: [], holder: none }]
      request.crews.push(Crew { id: "N{person.id}", station: "North", shift, seats })
    }

    if rng.below(8) == 0 { person.leave.push(Period { ..shift, end: shift.start + 1h }) }
  }

  request
}

// Has a minimum call-out, which may outlast the vacancy, some crews' shifts or all of them. Some
// people have work or leave about when it would end, or about a rest after that.
fn with_minimum_call_out(seed: u64) -> Request {
  var rng = random.new(seed ^ 0x3333)
  var request = if rng.below(3) == 0 { with_shifts_to_extend(seed) } else { with_few_spares(seed) }
  request.agreement.min_call_out = 1h * (1 + rng.below(12))

  edit vacancy = request.vacancy.period
  vacancy.end = min(vacancy.end, vacancy.start + 1h * (1 + rng.below(8)))
  end = vacancy.start + request.agreement.min_call_out
  for edit person in request.people[7..] {
    if rng.below(4) == 0 { person.qualifications.push_unique("d") }

    for _ in 0..rng.below(3) {
      start = end + pick(edit rng, [0s, request.agreement.min_rest]) + 1h * (rng.below(4) - 2)
      period = Period { start, end: start + 1h * (1 + rng.below(3)) }
      match rng.below(4) {
        0 => person.other_work.push(period)
        1 => person.spare_shifts.push(period)
        2 => person.leave.push(period)
        else => {}
      }
    }
  }

  request
}

fn part_of(edit rng: random.Rng, shift: Period) -> Period {
  length = shift.length() / 1h
  start = rng.below(length)
  Period { start: shift.start + 1h * start, end: shift.end - 1h * rng.below(length - start) }
}

// Is later in the day, when some seats have cover. Anyone may be covering, so some have clashes.
fn with_cover(seed: u64) -> Request {
  var rng = random.new(seed ^ 0x7777)
  var request = match rng.below(3) {
    0 => plain(seed)
    1 => with_shifts_to_extend(seed)
    else => with_minimum_call_out(seed)
  }

  vacancy = copy request.vacancy
  for edit crew in request.crews {
    for at, edit seat in crew.seats {
      while rng.below(5) == 0 {
        person = pick(edit rng, request.people[pick(edit rng, [0, 7, 7])..]).id
        period = part_of(edit rng, crew.shift)
        seat.covers.push(Cover { person, period })

        // The vacant seat mustn't change hands.
        if crew.id == vacancy.crew and at == vacancy.seat and period.overlaps(vacancy.period) {
          seat.covers.push(Cover {
            person: pick(edit rng, request.people).id,
            period: vacancy.period,
          })
        }
      }
    }
  }

  request
}

// Puts many shifts in an unbroken duty, which may run on past them. It often has more work in it,
// such as a spare shift around a seat, or a seat within a spare shift. A few duties fit nothing.
fn with_unbroken_duties(seed: u64) -> Request {
  var rng = random.new(seed ^ 0x9999)
  var request = if rng.below(2) == 0 { with_cover(seed) } else { with_shifts_to_extend(seed) }
  for edit person in request.people {
    held = request.crews.filter(crew => crew.seats.any(seat => seat.holder == person.id))
    for shift in person.spare_shifts + held.map(crew => crew.shift) {
      if rng.below(2) == 0 { continue }

      before = 1h * pick(edit rng, [0, 0, 1, 3])
      after = 1h * pick(edit rng, [0, 0, 1, 3])
      duty = Period { start: shift.start - before, end: shift.end + after }
      if rng.below(4) == 0 { person.unbroken_duties.push(shift) }
      person.unbroken_duties.push(duty)

      edges = [
        Period { ..duty, end: duty.start + 1h },
        Period { ..duty, start: duty.end - 1h },
        part_of(edit rng, duty),
      ]

      part = pick(edit rng, edges)
      seats = [Seat { needs: [], holder: person.id }]
      match rng.below(6) {
        0 => person.other_work.push(part)
        1 | 2 => person.spare_shifts.push(pick(edit rng, [duty, part]))
        3 => request.crews.push(Crew {
          id: "U{request.crews.size}",
          station: "North",
          shift: part,
          seats,
        })
        else => {}
      }
    }

    person.unbroken_duties.extend(rarely(edit rng, 20))
  }

  request
}
