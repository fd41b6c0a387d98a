// The rules that the claims are about. They're written from the brief, straight on the request, and
// share no helper with the code, so that one slip can't change both.

import ./availability { Reason, Source }
import ./calls { Call, Start, Step, Way }
import ./request { Agreement, Cover, Crew, Period, Person, Place, Priority, Request, Seat }

spec fn has_length(period: Period) -> Bool { period.start < period.end }

pub spec fn is_within(inner: Period, outer: Period) -> Bool {
  outer.start <= inner.start and inner.end <= outer.end
}

// From the earlier start to the later end.
pub spec fn together(a: Period, b: Period) -> Period {
  Period {
    start: if a.start < b.start { a.start } else { b.start },
    end: if a.end > b.end { a.end } else { b.end },
  }
}

pub spec fn is_seat(request: Request, place: Place) -> Bool {
  place.crew < request.crews.size and place.seat < request.crews[place.crew].seats.size
}

pub spec fn is_held_by(request: Request, place: Place, person: Int) -> Bool {
  is_seat(request, place)
    and 0 <= person < request.people.size
    and request.crews[place.crew].seats[place.seat].holder == request.people[person].id
}

// The person has agreed to cover some seat for just this period.
pub spec fn is_covering(request: Request, person: Int, period: Period) -> Bool {
  opaque
  0 <= person < request.people.size and any crew in request.crews {
    any seat in crew.seats {
      seat.covers.has(Cover { person: request.people[person].id, period })
    }
  }
}

// Whoever last agreed to cover the seat at that time, or else its holder.
pub spec fn due_in(seat: Seat, time: Moment) -> Text? {
  latest = seat.covers.last_where(cover => is_during(time, cover.period))
  if latest is some(cover) { cover.person } else { seat.holder }
}

pub spec fn is_vacant_seat(request: Request, place: Place) -> Bool {
  is_seat(request, place)
    and request.crews[place.crew].id == request.vacancy.crew
    and place.seat == request.vacancy.seat
}

// ---- A request that makes sense ----

pub spec fn are_sensible_people(people: [Person]) -> Bool {
  every at, person in people {
    (every other in 0..at { people[other].id != person.id })
      and person.spare_shifts.all(period => has_length(period))
      and person.other_work.all(period => has_length(period))
      and person.leave.all(period => has_length(period))
      and person.overtime_offers.all(period => has_length(period))
      and person.unbroken_duties.all(period => has_length(period))
  }
}

pub spec fn are_sensible_crews(crews: [Crew]) -> Bool {
  every at, crew in crews {
    has_length(crew.shift) and every other in 0..at { crews[other].id != crew.id }
  }
}

pub spec fn is_known(request: Request, id: Str) -> Bool {
  any person in request.people { person.id == id }
}

pub spec fn are_holders_known(request: Request) -> Bool {
  every crew in request.crews {
    every seat in crew.seats {
      if seat.holder is some(id) { is_known(request, id) }
    }
  }
}

pub spec fn are_sensible_covers(request: Request) -> Bool {
  every crew in request.crews {
    every seat in crew.seats {
      every cover in seat.covers {
        is_known(request, cover.person)
          and has_length(cover.period)
          and is_within(cover.period, crew.shift)
      }
    }
  }
}

// The same person is due in the seat for all of the period, or nobody is.
pub spec fn stays_in_same_hands(seat: Seat, period: Period) -> Bool {
  opaque
  every time: Moment {
    if is_during(time, period) { due_in(seat, time) == due_in(seat, period.start) }
  }
}

pub spec fn is_sensible_vacancy(request: Request) -> Bool {
  vacancy = request.vacancy
  has_length(vacancy.period) and any crew in request.crews {
    crew.id == vacancy.crew
      and 0 <= vacancy.seat < crew.seats.size
      and is_within(vacancy.period, crew.shift)
  }
}

// The minimum isn't negative, and is up by the last time that a Moment can hold.
pub spec fn is_sensible_call_out(request: Request) -> Bool {
  minimum = request.agreement.min_call_out
  minimum >= 0s and request.vacancy.period.start.micros() + minimum.micros() <= 1 << 59
}

pub spec fn makes_sense(request: Request) -> Bool {
  request.agreement.min_rest > 0s
    and request.agreement.max_moves >= 0
    and request.agreement.max_extended_duty >= 0s
    and is_sensible_call_out(request)
    and are_sensible_people(request.people)
    and are_sensible_crews(request.crews)
    and are_holders_known(request)
    and are_sensible_covers(request)
    and is_sensible_vacancy(request)
    and (every place: Place {
      if is_vacant_seat(request, place) {
        stays_in_same_hands(request.crews[place.crew].seats[place.seat], request.vacancy.period)
      }
    })
    and every id in request.vacancy.declined { is_known(request, id) }
}

// ---- Who may be asked ----

pub spec fn are_apart(a: Period, b: Period, gap: Duration) -> Bool {
  a.start - b.end >= gap or b.start - a.end >= gap
}

// The last of a person's unbroken duties that has all of a shift in it.
pub spec fn unbroken_duty_around(who: Person, shift: Period) -> Period? {
  opaque

  claim if result is some(duty) { is_within(shift, duty) and who.unbroken_duties.has(duty) }

  who.unbroken_duties.last_where(duty => is_within(shift, duty))
}

// The source's shift, if it's really the person's. A spare's is all of any unbroken duty that it's
// in, and someone off duty has none.
pub spec fn shift_of(request: Request, person: Size, source: Source) -> Period? {
  if person >= request.people.size { return none }

  match source {
    :spare(at) => {
      shift = try request.people[person].spare_shifts.get(at)
      unbroken_duty_around(request.people[person], shift) else shift
    }
    :seat(place) | :kept_seat(place) => if is_held_by(request, place, person) {
      request.crews[place.crew].shift
    } else {
      none
    }
    :off_duty => none
  }
}

// The unbroken duty that the source's shift is part of.
pub spec fn unbroken_duty_of(request: Request, person: Size, source: Source) -> Period? {
  shift = try shift_of(request, person, source)
  unbroken_duty_around(request.people[person], shift)
}

pub spec fn is_part_of(work: Period, duty: Period?) -> Bool {
  duty is some(whole) and is_within(work, whole)
}

// It's work that nobody can be taken off.
pub spec fn is_committed(request: Request, person: Size, period: Period) -> Bool {
  person < request.people.size
    and (request.people[person].other_work.has(period) or is_covering(request, person, period))
}

pub spec fn is_other_seat(request: Request, person: Size, source: Source, place: Place) -> Bool {
  is_held_by(request, place, person) and source != :seat(place) and source != :kept_seat(place)
}

// All of a person's work, apart from the source's own shift and its unbroken duty, is at least a
// gap from the hours. A spare shift is only part of the duty of a seat that they leave.
pub spec fn is_clear(
  request: Request,
  person: Size,
  source: Source,
  hours: Period,
  gap: Duration,
) -> Bool {
  if person >= request.people.size { return false }

  who = request.people[person]
  own = unbroken_duty_of(request, person, source)
  (every work: Period {
    if is_committed(request, person, work) or who.unbroken_duties.has(work) {
      is_part_of(work, own) or are_apart(work, hours, gap)
    }
  })
    and (every at, shift in who.spare_shifts {
      spare = unbroken_duty_around(who, shift) else shift
      (source is :spare(left) and left == at)
        or (source is :seat(_) and is_part_of(spare, own))
        or are_apart(spare, hours, gap)
    })
    and every place: Place {
      if is_other_seat(request, person, source, place) {
        shift = request.crews[place.crew].shift
        is_part_of(shift, own) or are_apart(shift, hours, gap)
      }
    }
}

// The person has no other seat, cover or other work in the hours, whether in the same duty or not.
pub spec fn is_free(request: Request, person: Size, source: Source, hours: Period) -> Bool {
  (every work: Period {
    if is_committed(request, person, work) { are_apart(work, hours, 0s) }
  })
    and every place: Place {
      if is_other_seat(request, person, source, place) {
        are_apart(request.crews[place.crew].shift, hours, 0s)
      }
    }
}

// A spare is free for the period, and a holder for their seat's shift too. If they keep that seat,
// none of the period is in its unbroken duty.
pub spec fn has_time_for(request: Request, person: Size, source: Source, period: Period) -> Bool {
  if source is :spare(_) { return is_free(request, person, source, period) }

  shift = shift_of(request, person, source) else return false
  is_free(request, person, source, together(shift, period))
    and if source is :kept_seat(_) and unbroken_duty_of(request, person, source) is some(duty) {
      are_apart(duty, period, 0s)
    }
}

pub spec fn has_leave(request: Request, person: Size, period: Period) -> Bool {
  person < request.people.size
    and any leave in request.people[person].leave { not are_apart(leave, period, 0s) }
}

// The period runs outside the person's own shift.
pub spec fn is_extended(request: Request, person: Size, source: Source, period: Period) -> Bool {
  shift_of(request, person, source) is some(shift) and not is_within(period, shift)
}

// It's a spare shift that overlaps or meets the vacancy, or a seat's that only meets it.
pub spec fn is_extendable(request: Request, source: Source, shift: Period) -> Bool {
  vacancy = request.vacancy.period
  request.agreement.max_extended_duty > 0s
    and shift.start <= vacancy.end
    and vacancy.start <= shift.end
    and (source is :spare(_) or (source is :kept_seat(_) and are_apart(shift, vacancy, 0s)))
}

// Someone who is called in for a period that's shorter than the minimum stays until that's up.
pub spec fn call_out(request: Request, period: Period) -> Period {
  minimum = request.agreement.min_call_out
  if period.end - period.start < minimum {
    Period { start: period.start, end: period.start + minimum }
  } else {
    period
  }
}

// The period starts a call-out, is within the person's shift, or is an extension of it that's
// allowed. That leaves them their rest around the whole duty, doesn't put them in two places, and
// adds no hours during their leave.
pub spec fn is_rested(request: Request, person: Size, source: Source, period: Period) -> Bool {
  rest = request.agreement.min_rest
  if source is :off_duty {
    return is_clear(request, person, source, call_out(request, period), rest)
      and not has_leave(request, person, call_out(request, period))
  }

  shift = shift_of(request, person, source) else return false
  if not has_time_for(request, person, source, period) { return false }

  duty = together(unbroken_duty_of(request, person, source) else shift, period)
  if is_within(period, shift) {
    return source is not :kept_seat(_) and is_clear(request, person, source, duty, rest)
  }

  is_extendable(request, source, shift)
    and (source is :spare(_) or are_apart(shift, period, 0s))
    and duty.end - duty.start <= request.agreement.max_extended_duty
    and not has_leave(request, person, duty)
    and is_clear(request, person, source, duty, rest)
}

pub spec fn is_absent(request: Request, person: Size) -> Bool {
  person < request.people.size and any place: Place {
    is_vacant_seat(request, place)
      and due_in(request.crews[place.crew].seats[place.seat], request.vacancy.period.start)
        == request.people[person].id
  }
}

pub spec fn may_be_asked(request: Request, person: Size) -> Bool {
  person < request.people.size
    and not is_absent(request, person)
    and not request.vacancy.declined.has(request.people[person].id)
}

// The person has every qualification that the seat needs, and no leave in the period.
pub spec fn is_fit(request: Request, person: Size, place: Place, period: Period) -> Bool {
  if person >= request.people.size or not is_seat(request, place) { return false }

  who = request.people[person]
  (every need in request.crews[place.crew].seats[place.seat].needs { who.qualifications.has(need) })
    and every leave in who.leave { are_apart(leave, period, 0s) }
}

pub spec fn has_cover(request: Request, place: Place, period: Period) -> Bool {
  is_seat(request, place) and any cover in request.crews[place.crew].seats[place.seat].covers {
    not are_apart(cover.period, period, 0s)
  }
}

// The seat's holder is fit for it, hasn't been replaced, and isn't meant to be anywhere else.
pub spec fn is_staffed(request: Request, place: Place, period: Period) -> Bool {
  not has_cover(request, place, period) and any person: Size {
    is_held_by(request, place, person)
      and is_fit(request, person, place, period)
      and is_clear(request, person, :seat(place), period, 0s)
      and is_free(request, person, :seat(place), period)
  }
}

pub spec fn is_holder_away(request: Request, place: Place, period: Period) -> Bool {
  has_cover(request, place, period) or any person: Size {
    is_held_by(request, place, person) and has_leave(request, person, period)
  }
}

// ---- What a call may propose ----

pub spec fn is_safe_step(request: Request, step: Step) -> Bool {
  may_be_asked(request, step.person)
    and is_within(request.vacancy.period, step.period)
    and is_rested(request, step.person, step.source, step.period)
    and is_fit(request, step.person, step.to, step.period)
}

// From the start of the vacancy to the end of a crew's shift.
pub spec fn rest_of_shift(request: Request, crew: Size) -> Period {
  vacancy = request.vacancy.period
  if crew < request.crews.size {
    Period { ..vacancy, end: request.crews[crew].shift.end }
  } else {
    vacancy
  }
}

// The holder would be in the seat for the rest of its shift, and so would the rest of their crew,
// unless it's the vacant one.
pub spec fn may_lend(request: Request, place: Place) -> Bool {
  is_seat(request, place)
    and not is_holder_away(request, place, rest_of_shift(request, place.crew))
    and (request.crews[place.crew].id == request.vacancy.crew or every other: Place {
      if is_seat(request, other) and other.crew == place.crew and other != place {
        is_staffed(request, other, rest_of_shift(request, place.crew))
      }
    })
}

// Once these steps are done, someone can leave the source. So only a first step can be overtime,
// or an extension.
pub spec fn releases(request: Request, steps: [Step], source: Source) -> Bool {
  :seat(place) = source else return steps.size == 0
  last = steps.last() else return false
  last.to == place
    and last.period == rest_of_shift(request, place.crew)
    and may_lend(request, place)
}

// Each step is safe, is for a different person, and is made possible by those before it.
pub spec fn is_safe_chain(request: Request, steps: [Step]) -> Bool {
  every at, step in steps {
    is_safe_step(request, step)
      and releases(request, steps[..at], step.source)
      and every earlier in 0..at { steps[earlier].person != step.person }
  }
}

pub spec fn start_of(request: Request, first: Step) -> Start {
  if first.source is :off_duty { return :overtime }
  if is_extended(request, first.person, first.source, first.period) { :extension } else { :spare }
}

// The call ends with its person in the vacant seat, by the way that it says, and is short enough.
pub spec fn covers_vacancy(request: Request, call: Call) -> Bool {
  last = call.steps.last() else return false
  last.person == call.person
    and is_vacant_seat(request, last.to)
    and last.period == request.vacancy.period
    and call.steps.size - 1 <= request.agreement.max_moves
    and match start_of(request, call.steps[0]) {
      :spare => call.way == if last.source is :seat(_) { :moves } else { :spare }
      :extension => call.way is :extension
      :overtime => call.way
        == if last.source is :seat(_) { :moves_with_overtime } else { :overtime }
    }
}

spec fn is_during(time: Moment, period: Period) -> Bool { period.start <= time < period.end }

// The step lists just the times in it that are outside the person's shift, or if they have none,
// their call-out. They're in order, and in as few periods as can be.
pub spec fn lists_its_overtime(request: Request, step: Step) -> Bool {
  opaque
  shift = shift_of(request, step.person, step.source)
  if shift is none and step.source is not :off_duty { return false }

  (every at, part in step.overtime {
    has_length(part) and (at == 0 or step.overtime[at - 1].end < part.start)
  })
    and every time: Moment {
      is_overtime = if shift is some(own) {
        is_during(time, step.period) and not is_during(time, own)
      } else {
        is_during(time, call_out(request, step.period))
      }

      (any part in step.overtime { is_during(time, part) }) == is_overtime
    }
}

// ---- The harm that a move must never do ----

// After the steps, the seat has a qualified person until its shift ends: either a newcomer, or a
// holder whom no step takes away.
pub spec fn stays_filled(request: Request, steps: [Step], place: Place) -> Bool {
  period = rest_of_shift(request, place.crew)
  has_newcomer = any step in steps {
    step.to == place
      and is_within(period, step.period)
      and is_fit(request, step.person, place, period)
  }

  has_newcomer
    or (is_staffed(request, place, period)
      and every step in steps { not is_held_by(request, place, step.person) })
}

// Any other ambulance that loses someone still has a qualified person in every seat.
pub spec fn strips_no_crew(request: Request, steps: [Step]) -> Bool {
  every step in steps {
    every place: Place {
      if step.source is :seat(left)
          and left.crew == place.crew
          and is_seat(request, place)
          and request.crews[place.crew].id != request.vacancy.crew {
        stays_filled(request, steps, place)
      }
    }
  }
}

// Whoever is due in a step's seat, at any time in the step, is absent from that very vacancy. Or
// else they're moved by the next step, and would have been there.
pub spec fn fills_no_seat_twice(request: Request, call: Call) -> Bool {
  opaque
  every at, step in call.steps {
    is_seat(request, step.to) and every time: Moment {
      due = due_in(request.crews[step.to.crew].seats[step.to.seat], time)
      if is_during(time, step.period) and due is some(id) {
        if call.steps.get(at + 1) is some(next) {
          next.person < request.people.size
            and request.people[next.person].id == id
            and not has_leave(request, next.person, step.period)
        } else {
          every person in 0..request.people.size {
            if request.people[person].id == id { is_absent(request, person) }
          }
        }
      }
    }
  }
}

pub spec fn is_sound(request: Request, call: Call) -> Bool {
  covers_vacancy(request, call)
    and is_safe_chain(request, call.steps)
    and strips_no_crew(request, call.steps)
}

// ---- The order of the calls ----

pub spec fn has_priority(person: Person, priority: Priority, station: Str) -> Bool {
  match priority {
    :same_station => station.size > 0 and person.home_station == station
    :group(name) => any group in person.groups { group == name }
  }
}

pub spec fn overtime_offered(person: Person) -> Int {
  person.overtime_offers.sum(offer => offer.end.micros() - offer.start.micros())
}

// The first priority that tells two people apart decides. If none does, they're equally eligible.
// Each is judged for the station that needs them.
pub spec fn is_fair(
  priorities: [Priority],
  first: Person,
  first_station: Str,
  second: Person,
  second_station: Str,
) -> Bool {
  deciding = priorities.find_where(priority => {
    has_priority(first, priority, first_station) != has_priority(second, priority, second_station)
  })

  if deciding is some(at) { return has_priority(first, priorities[at], first_station) }

  if overtime_offered(first) != overtime_offered(second) {
    return overtime_offered(first) < overtime_offered(second)
  }

  if first.senior_since != second.senior_since { return first.senior_since < second.senior_since }
  first.id <= second.id
}

pub spec fn is_fair_for(request: Request, place: Place, first: Size, second: Size) -> Bool {
  people = request.people
  first < people.size
    and second < people.size
    and is_seat(request, place)
    and is_fair(
      request.agreement.priorities,
      people[first],
      request.crews[place.crew].station,
      people[second],
      request.crews[place.crew].station,
    )
}

// Compares two steps' people, each for the seat that they'd fill.
pub spec fn may_step_precede(request: Request, first: Step, second: Step) -> Bool {
  people = request.people
  first.person < people.size
    and second.person < people.size
    and is_seat(request, first.to)
    and is_seat(request, second.to)
    and is_fair(
      request.agreement.priorities,
      people[first.person],
      request.crews[first.to.crew].station,
      people[second.person],
      request.crews[second.to.crew].station,
    )
}

spec fn turn_of(way: Way) -> Int {
  match way {
    :spare => 1
    :moves => 2
    :extension => 3
    :overtime => 4
    :moves_with_overtime => 5
  }
}

pub spec fn may_precede(request: Request, vacant: Place, first: Call, second: Call) -> Bool {
  if first.way != second.way { return turn_of(first.way) < turn_of(second.way) }
  if first.steps.size != second.steps.size { return first.steps.size < second.steps.size }

  if first.way is :extension | :moves_with_overtime and first.steps.size > 1 {
    a = first.steps.first() else return false
    b = second.steps.first() else return false
    if not may_step_precede(request, a, b) { return false }

    // Only if each could come first do the backfills leave it open.
    if not may_step_precede(request, b, a) { return true }
  }

  is_fair_for(request, vacant, first.person, second.person)
}

pub spec fn are_in_order(request: Request, vacant: Place, calls: [Call]) -> Bool {
  every later in 0..calls.size {
    every earlier in 0..later { may_precede(request, vacant, calls[earlier], calls[later]) }
  }
}

// ---- Which chain is chosen, and whose turn it is ----

pub spec fn fits_vacant_seat(request: Request, person: Size) -> Bool {
  any place: Place {
    is_vacant_seat(request, place) and is_fit(request, person, place, request.vacancy.period)
  }
}

// The steps safely free the seat's holder, and use nobody who could go straight to the vacant seat.
pub spec fn is_backfill_chain(request: Request, start: Start, steps: [Step], place: Place) -> Bool {
  steps.size > 0
    and start_of(request, steps[0]) == start
    and is_safe_chain(request, steps)
    and releases(request, steps, :seat(place))
    and every step in steps { not fits_vacant_seat(request, step.person) }
}

// No chain with this start can free the seat's holder within this many moves, counting the holder's
// own.
pub spec fn needs_more_moves(request: Request, start: Start, place: Place, moves: Int) -> Bool {
  every steps: List<Step> {
    if is_backfill_chain(request, start, steps, place) { steps.size > moves }
  }
}

// Of the seat's chains with this start, none is shorter, and none that's as short fills it with
// someone who ranks first.
pub spec fn is_best_backfill(request: Request, start: Start, steps: [Step], place: Place) -> Bool {
  chosen = steps.last() else return false
  is_backfill_chain(request, start, steps, place)
    and needs_more_moves(request, start, place, steps.size - 1)
    and every other: List<Step> {
      if is_backfill_chain(request, start, other, place) and other.size == steps.size {
        is_fair_for(request, place, chosen.person, other[other.size - 1].person)
      }
    }
}

// Each seat that the steps empty is filled in the best way that there is.
pub spec fn has_best_backfills(request: Request, start: Start, steps: [Step]) -> Bool {
  every at, step in steps {
    if step.source is :seat(place) { is_best_backfill(request, start, steps[..at], place) }
  }
}

// A chain only rests on an extension if no spare can free the call's person within the limit, and
// only on overtime if no extension can either.
pub spec fn has_best_chain(request: Request, call: Call) -> Bool {
  last = call.steps.last() else return false
  start = start_of(request, call.steps[0])
  limit = request.agreement.max_moves
  has_best_backfills(request, start, call.steps)
    and if last.source is :seat(place) {
      (start is :spare or needs_more_moves(request, :spare, place, limit))
        and (start is not :overtime or needs_more_moves(request, :extension, place, limit))
    }
}

// Nobody who ranks first for the seat could have safely worked this first step in the same way,
// unless they could take the vacant seat.
pub spec fn is_fair_offer(request: Request, step: Step) -> Bool {
  every other: Step {
    if is_rival(request, step, other) { is_fair_for(request, step.to, step.person, other.person) }
  }
}

pub spec fn is_rival(request: Request, step: Step, other: Step) -> Bool {
  other.to == step.to
    and other.period == step.period
    and other.source is not :seat(_)
    and start_of(request, other) == start_of(request, step)
    and is_safe_step(request, other)
    and not fits_vacant_seat(request, other.person)
}

// Only a call's first step is overtime or an extension. If that's a backfill, it's their turn.
pub spec fn offers_overtime_in_turn(request: Request, call: Call) -> Bool {
  every at, step in call.steps {
    if start_of(request, step) is not :spare {
      at == 0 and (call.steps.size == 1 or is_fair_offer(request, step))
    }
  }
}

// ---- The harm that a call-out or an extension must never do ----

// Whoever is called in is offered one period. It starts with their step, covers it, is no shorter
// than the minimum and no longer than it has to be, and costs them no rest or leave.
pub spec fn is_harmless_call_out(request: Request, step: Step) -> Bool {
  if step.source is not :off_duty { return true }

  [offer] = step.overtime else return false
  Agreement { min_rest, min_call_out, .. } = request.agreement
  offer.start == step.period.start
    and offer.end - offer.start == max(min_call_out, step.period.end - step.period.start)
    and is_clear(request, step.person, :off_duty, offer, min_rest)
    and not has_leave(request, step.person, offer)
}

// A shift, with all that's already joined to it, and a step make one unbroken duty, which ends
// within the limit of its start. Each is a full rest away from the person's other work, and clear
// of their leave.
pub spec fn is_bearable(request: Request, step: Step, rostered: Period) -> Bool {
  Agreement { min_rest, max_extended_duty, .. } = request.agreement
  period = step.period
  shift = unbroken_duty_of(request, step.person, step.source) else rostered
  shift.start <= period.end
    and period.start <= shift.end
    and max(shift.end, period.end) - min(shift.start, period.start) <= max_extended_duty
    and is_clear(request, step.person, step.source, shift, min_rest)
    and is_clear(request, step.person, step.source, period, min_rest)
    and not has_leave(request, step.person, shift)
    and not has_leave(request, step.person, period)
}

// A step that runs outside a shift is bearable, and takes nobody from a seat of their own.
pub spec fn is_harmless_extension(request: Request, step: Step) -> Bool {
  shift = shift_of(request, step.person, step.source) else return true
  is_within(step.period, shift)
    or (is_bearable(request, step, shift)
      and (step.source is :spare(_) or are_apart(shift, step.period, 0s)))
}

// ---- The cover that a list must not miss ----

// The call is by the other's way or an earlier one, and moves no more people. But a chain may be
// longer than one by extension or with overtime, if that's how it comes by an earlier way.
pub spec fn is_as_direct(call: Call, other: Call) -> Bool {
  is_as_short = call.steps.size <= other.steps.size
  match other.way {
    :spare | :moves => is_as_short and call.way is :spare | :moves
    :extension => call.way is :moves or (is_as_short and call.way is :spare | :extension)
    :overtime => is_as_short and call.way is not :moves_with_overtime
    :moves_with_overtime => is_as_short or call.way is not :moves_with_overtime
  }
}

// The person's spare hours span the vacancy, they have no seat or other work in it, and they're fit
// for it. Their whole duty is a full rest away from their other work.
pub spec fn is_free_spare(request: Request, person: Size, at: Size) -> Bool {
  vacancy = request.vacancy.period
  shift = shift_of(request, person, :spare(at)) else return false
  duty = unbroken_duty_of(request, person, :spare(at)) else shift
  may_be_asked(request, person)
    and is_within(vacancy, shift)
    and is_free(request, person, :spare(at), vacancy)
    and fits_vacant_seat(request, person)
    and is_clear(request, person, :spare(at), duty, request.agreement.min_rest)
}

// ---- Why someone is skipped ----

// The period is a spare shift or a seat of the person's, other than the one that they'd help from.
pub spec fn is_other_shift(request: Request, person: Size, left: Source, period: Period) -> Bool {
  any source: Source {
    is_other = match source {
      :spare(_) => source != left
      :seat(place) => source != left and left != :kept_seat(place)
      :kept_seat(_) | :off_duty => false
    }

    is_other and shift_of(request, person, source) == period
  }
}

// The period is work of the person's that's no spare shift or seat.
pub spec fn is_unrostered(request: Request, person: Size, period: Period) -> Bool {
  person < request.people.size
    and (is_committed(request, person, period)
      or request.people[person].unbroken_duties.has(period))
}

pub spec fn is_other_work(request: Request, person: Size, left: Source, period: Period) -> Bool {
  is_unrostered(request, person, period) or is_other_shift(request, person, left, period)
}

pub spec fn has_spanning_shift(request: Request, person: Size) -> Bool {
  any source: Source {
    shift_of(request, person, source) is some(shift) and is_within(request.vacancy.period, shift)
  }
}

pub spec fn has_extendable_shift(request: Request, person: Size) -> Bool {
  any source: Source {
    shift_of(request, person, source) is some(shift) and is_extendable(request, source, shift)
  }
}

// The source is a shift of the person's that spans the vacancy. If they have none, it's one that
// could be extended to it, and failing that they're off duty.
pub spec fn would_help_from(request: Request, person: Size, source: Source) -> Bool {
  if source is :off_duty {
    return not has_spanning_shift(request, person) and not has_extendable_shift(request, person)
  }

  shift = shift_of(request, person, source) else return false
  (source is :spare(_) | :seat(_) and is_within(request.vacancy.period, shift))
    or (not has_spanning_shift(request, person) and is_extendable(request, source, shift))
}

// All of the time that someone would be on duty for, to take the vacant seat from the source.
pub spec fn whole_duty(request: Request, person: Size, source: Source) -> Period {
  vacancy = request.vacancy.period
  shift = shift_of(request, person, source) else return call_out(request, vacancy)
  together(unbroken_duty_of(request, person, source) else shift, vacancy)
}

// The person's whole duty, if they'd take the vacant seat by extending the source's shift.
pub spec fn extended_duty(request: Request, person: Size, source: Source) -> Period? {
  if would_help_from(request, person, source)
      and is_extended(request, person, source, request.vacancy.period) {
    whole_duty(request, person, source)
  } else {
    none
  }
}

// The gap is less than the agreed rest, and none of the person's other work is any nearer.
pub spec fn is_least_rest(
  request: Request,
  person: Size,
  source: Source,
  hours: Period,
  gap: Duration,
) -> Bool {
  0s <= gap < request.agreement.min_rest and is_clear(request, person, source, hours, gap)
}

// The reason names work of the person's that's in the way of these hours, and says how.
pub spec fn is_true_clash(
  request: Request,
  person: Size,
  source: Source,
  hours: Period,
  reason: Reason,
) -> Bool {
  if person >= request.people.size { return false }

  is_longer = is_extended(request, person, source, request.vacancy.period)
  match reason {
    :partial_shift(shift) => source is :off_duty
      and is_other_shift(request, person, source, shift)
      and not are_apart(shift, request.vacancy.period, 0s)
    :already_working(clash) => clash.hours == hours
      and clash.is_extended == is_longer
      and is_other_work(request, person, source, clash.work)
      and (source is not :off_duty
        or is_unrostered(request, person, clash.work)
        or are_apart(clash.work, request.vacancy.period, 0s))
      and not are_apart(clash.work, hours, 0s)
    :rest_before(clash) => clash.hours == hours
      and clash.is_extended == is_longer
      and is_other_work(request, person, source, clash.work)
      and is_least_rest(request, person, source, hours, hours.start - clash.work.end)
    :rest_after(clash) => clash.hours == hours
      and clash.is_extended == is_longer
      and is_other_work(request, person, source, clash.work)
      and is_least_rest(request, person, source, hours, clash.work.start - hours.end)
    else => false
  }
}

// The person can't be rested for the vacancy, whether as a spare, by a move, by an extension
// that's allowed or on overtime.
pub spec fn is_never_rested(request: Request, person: Size) -> Bool {
  every source: Source {
    not is_rested(request, person, source, request.vacancy.period)
  }
}

// Someone who has leave during the vacancy may not be working the shifts that the roster shows.
pub spec fn is_away(request: Request, person: Size) -> Bool {
  has_leave(request, person, request.vacancy.period)
}

pub spec fn is_true_reason(request: Request, person: Size, reason: Reason) -> Bool {
  if person >= request.people.size { return false }

  who = request.people[person]
  vacancy = request.vacancy.period
  match reason {
    :absent => is_absent(request, person)
    :declined => request.vacancy.declined.has(who.id)
    :partial_shift(_) | :already_working(_) | :rest_before(_) | :rest_after(_) => is_never_rested(
      request, person,
    )
      and not is_away(request, person)
      and any source: Source {
        would_help_from(request, person, source)
          and is_true_clash(request, person, source, whole_duty(request, person, source), reason)
      }
    :on_leave(leave) => who.leave.has(leave)
      and (not are_apart(leave, vacancy, 0s)
        or (is_never_rested(request, person) and any source: Source {
          extended_duty(request, person, source) is some(duty) and not are_apart(leave, duty, 0s)
        })
        or (is_never_rested(request, person)
          and would_help_from(request, person, :off_duty)
          and not are_apart(leave, call_out(request, vacancy), 0s)))
    :too_long(duty) => is_never_rested(request, person)
      and not is_away(request, person)
      and duty.end - duty.start > request.agreement.max_extended_duty
      and any source: Source { extended_duty(request, person, source) == duty }
    :unqualified(need) => not who.qualifications.has(need) and any place: Place {
      is_vacant_seat(request, place) and request.crews[place.crew].seats[place.seat].needs.has(need)
    }
    :crew_short => any place: Place {
      is_rested(request, person, :seat(place), vacancy) and not may_lend(request, place)
    }
    :no_backfill => any place: Place {
      is_rested(request, person, :seat(place), vacancy)
        and may_lend(request, place)
        and needs_more_moves(request, :spare, place, request.agreement.max_moves)
        and needs_more_moves(request, :extension, place, request.agreement.max_moves)
        and needs_more_moves(request, :overtime, place, request.agreement.max_moves)
    }
  }
}
