// Works out whether a person is free to be asked, and whether they fit a seat.

import ./request { Period, Place, Request }
import ./roster { Roster }
import ./rules

// What a person would leave in order to help.
pub type Source =
  | spare(Size)  // A position among their spare shifts.
  | seat(Place)
  | off_duty

// Work that overlaps, or is too close to, the hours that a person would be on duty for.
pub data Clash { work: Period, hours: Period }

// Why a person can't take the vacant seat. A Period is the shift or leave that's in the way.
pub type Reason =
  | absent
  | declined
  | partial_shift(Period)
  | already_working(Clash)
  | rest_before(Clash)
  | rest_after(Clash)
  | on_leave(Period)
  | unqualified(Text)
  | crew_short  // Another seat on their ambulance isn't properly held.
  | no_backfill

// Someone who is rested, and has no other claim on these hours. They're the rostered shift of
// someone on duty, or else the vacancy's own.
pub data Candidate { person: Size, source: Source, hours: Period }

pub spec fn Candidate.is_valid(self, request: Request) -> Bool {
  rules.may_be_asked(request, @person)
    and rules.duty_hours(request, @person, @source) == @hours
    and rules.is_rested(request, @person, @source, request.vacancy.period)
}

// Other work has no source, since nobody can be taken off it.
data Work { period: Period, source: Source? }

pub fn as_candidate(roster: Roster, person: Size) -> Candidate fails Reason {
  proved require person < roster.request.people.size
  claim if succeeds { result.person == person and result.is_valid(roster.request) }
  claim if fails Reason(reason) { rules.is_true_reason(roster.request, person, reason) }
  claim every each: Candidate {
    if each.person == person and each.is_valid(roster.request) { succeeds and result == each }
  }

  request = roster.request
  id = request.people[person].id
  if request.seat(roster.vacant).holder == id { fail :absent }
  if request.vacancy.declined.has(id) { fail :declined }

  all_work = work_of(roster, person)
  candidate = on_duty(person, all_work, request.vacancy.period)
    else Candidate { person, source: :off_duty, hours: request.vacancy.period }

  others = all_work.filter(work => work.source != candidate.source)
  prove rules.would_work(request, person, candidate.source, candidate.hours) by {
    would_work_as_listed(request, all_work, candidate)
  }

  proof rest_depends_on_others(request, all_work, candidate, others)
  if conflict(candidate, others, request.agreement.min_rest) is some(reason) {
    proof listed_clash_is_true(request, all_work, candidate, others, reason)
    fail reason
  }

  prove every each: Candidate {
    if each.person == person and each.is_valid(request) { each == candidate }
  } by {
    is_only_candidate(request, each, candidate)
  }

  candidate
}

// Finds work that overlaps a candidate's hours, or else the nearest, if that leaves too little
// rest.
fn conflict(candidate: Candidate, others: [Work], min_rest: Duration) -> Reason? {
  proved require min_rest > 0s
  claim (result is none)
    == others.all(work => rules.are_apart(work.period, candidate.hours, min_rest))
  claim if result is some(reason) { names_clash(reason, candidate, others, min_rest) }

  hours = candidate.hours
  if others.first_where(work => work.period.overlaps(hours)) is some(work) {
    if candidate.source is :off_duty and work.source is not none {
      return :partial_shift(work.period)
    }

    return :already_working(Clash { work: work.period, hours })
  }

  nearest = try others.min_by(work => gap_between(work.period, hours))
  if gap_between(nearest.period, hours) >= min_rest { return none }

  clash = Clash { work: nearest.period, hours }
  if clash.work.end <= hours.start { :rest_before(clash) } else { :rest_after(clash) }
}

fn gap_between(a: Period, b: Period) -> Duration { max(a.start - b.end, b.start - a.end) }

fn work_of(roster: Roster, person: Size) -> List<Work> {
  require person < roster.request.people.size
  claim lists_work(roster.request, person, result)

  var all_work = List<Work>()
  for at, period in roster.request.people[person].spare_shifts {
    all_work.push(Work { period, source: :spare(at) })
  }

  for place in roster.seats_held[person] {
    all_work.push(Work { period: roster.request.crews[place.crew].shift, source: :seat(place) })
  }

  for period in roster.request.people[person].other_work {
    all_work.push(Work { period, source: none })
  }

  all_work
}

// Finds a shift that the person could give up, and that lasts for all of the period.
fn on_duty(person: Size, all_work: [Work], period: Period) -> Candidate? {
  claim if result is some(found) {
    found.person == person
      and rules.is_within(period, found.hours)
      and all_work.has(Work { period: found.hours, source: found.source })
  } else {
    every work in all_work {
      work.source is none or not rules.is_within(period, work.period)
    }
  }

  for work in all_work {
    if work.source is some(source) and work.period.contains(period) {
      return Candidate { person, source, hours: work.period }
    }
  }

  none
}

// Says what, if anything, keeps a person from holding a seat for a period.
pub fn obstacle(request: Request, person: Size, place: Place, period: Period) -> Reason? {
  require person < request.people.size
  proved require rules.is_seat(request, place)
  claim (result is none) == rules.is_fit(request, person, place, period)

  who = request.people[person]
  if who.leave.first_where(leave => leave.overlaps(period)) is some(leave) {
    return :on_leave(leave)
  }

  missing = try request.seat(place).needs.first_where(need => not who.qualifications.has(need))
  :unqualified(missing)
}

// Tests whether a seat's holder is qualified for it, and will be there for all of the period.
pub fn is_properly_held(roster: Roster, place: Place, period: Period) -> Bool {
  proved require rules.is_seat(roster.request, place)
  claim result == rules.is_staffed(roster.request, place, period)

  id = roster.request.seat(place).holder else return false
  holder = roster.positions[id]
  all_work = work_of(roster, holder)
  proof clear_of_all(roster.request, holder, all_work, :seat(place), period, 0s)

  obstacle(roster.request, holder, place, period) is none and all_work.all(work => {
    work.source == :seat(place) or not work.period.overlaps(period)
  })
}

// ---- For the proofs ----

spec fn lists_work(request: Request, person: Size, all_work: [Work]) -> Bool {
  every work: Work { all_work.has(work) == is_work_of(request, person, work) }
}

spec fn is_work_of(request: Request, person: Size, work: Work) -> Bool {
  match work.source {
    some(:off_duty) => false
    some(source) => rules.duty_hours(request, person, source) == work.period
    none => person < request.people.size and request.people[person].other_work.has(work.period)
  }
}

// The rule about a person's other work can be checked on a list of it.
proof fn clear_of_all(
  request: Request,
  person: Size,
  all_work: [Work],
  source: Source,
  hours: Period,
  gap: Duration,
) {
  require person < request.people.size
  require lists_work(request, person, all_work)
  claim rules.is_clear(request, person, source, hours, gap) == every work in all_work {
    work.source == source or rules.are_apart(work.period, hours, gap)
  }

  who = request.people[person]
  prove every period in who.other_work { all_work.has(Work { period, source: none }) }
  prove every at, period in who.spare_shifts { all_work.has(Work { period, source: :spare(at) }) }
  prove every place: Place {
    if rules.is_held_by(request, place, person) {
      all_work.has(Work { period: request.crews[place.crew].shift, source: :seat(place) })
    }
  }
}

// Only the chosen source could leave a person rested, since any other would clash with it.
proof fn rest_depends_on_others(
  request: Request,
  all_work: [Work],
  chosen: Candidate,
  others: [Work],
) {
  spec vacancy = request.vacancy.period
  spec rest = request.agreement.min_rest

  require chosen.person < request.people.size and rest > 0s and vacancy.start < vacancy.end
  require lists_work(request, chosen.person, all_work)
  require rules.duty_hours(request, chosen.person, chosen.source) == chosen.hours
  require rules.is_within(vacancy, chosen.hours)
  require if chosen.source is :off_duty {
    every work in all_work {
      work.source is none or not rules.is_within(vacancy, work.period)
    }
  }

  require others == all_work.filter(work => work.source != chosen.source)

  claim if others.all(work => rules.are_apart(work.period, chosen.hours, rest)) {
    rules.is_rested(request, chosen.person, chosen.source, vacancy)
  } else {
    rules.is_never_rested(request, chosen.person)
  }

  clear_of_all(request, chosen.person, all_work, chosen.source, chosen.hours, rest)
  prove every source: Source {
    source == chosen.source or not rules.is_rested(request, chosen.person, source, vacancy)
  }
}

proof fn would_work_as_listed(request: Request, all_work: [Work], chosen: Candidate) {
  spec vacancy = request.vacancy.period

  require lists_work(request, chosen.person, all_work)
  require rules.duty_hours(request, chosen.person, chosen.source) == chosen.hours
  require rules.is_within(vacancy, chosen.hours)
  require if chosen.source is :off_duty {
    every work in all_work {
      work.source is none or not rules.is_within(vacancy, work.period)
    }
  }

  claim rules.would_work(request, chosen.person, chosen.source, chosen.hours)

  prove every source: Source {
    if source is not :off_duty
        and rules.duty_hours(request, chosen.person, source) is some(period) {
      all_work.has(Work { period, source })
    }
  }
}

// This is rules.is_true_clash, said of a list of the person's other work.
spec fn names_clash(reason: Reason, chosen: Candidate, others: [Work], min_rest: Duration) -> Bool {
  hours = chosen.hours
  any work in others {
    period = work.period
    is_partial = chosen.source is :off_duty and work.source is not none
    match reason {
      :partial_shift(shift) =>
        shift == period and is_partial and not rules.are_apart(period, hours, 0s)
      :already_working(clash) => clash == Clash { work: period, hours }
        and not is_partial
        and not rules.are_apart(period, hours, 0s)
      :rest_before(clash) => clash == Clash { work: period, hours }
        and is_least_gap(hours.start - period.end, hours, others, min_rest)
      :rest_after(clash) => clash == Clash { work: period, hours }
        and is_least_gap(period.start - hours.end, hours, others, min_rest)
      else => false
    }
  }
}

spec fn is_least_gap(gap: Duration, hours: Period, others: [Work], min_rest: Duration) -> Bool {
  0s <= gap < min_rest and every work in others { rules.are_apart(work.period, hours, gap) }
}

proof fn listed_clash_is_true(
  request: Request,
  all_work: [Work],
  chosen: Candidate,
  others: [Work],
  reason: Reason,
) {
  require chosen.person < request.people.size and lists_work(request, chosen.person, all_work)
  require others == all_work.filter(work => work.source != chosen.source)
  require names_clash(reason, chosen, others, request.agreement.min_rest)
  claim rules.is_true_clash(request, chosen.person, chosen.source, chosen.hours, reason)

  spec hours = chosen.hours

  if reason is :rest_before(clash) {
    clear_of_all(
      request,
      chosen.person,
      all_work,
      chosen.source,
      hours,
      hours.start - clash.work.end,
    )
  } else if reason is :rest_after(clash) {
    clear_of_all(
      request,
      chosen.person,
      all_work,
      chosen.source,
      hours,
      clash.work.start - hours.end,
    )
  }
}

// A person has at most one way to be free, since two would clash with each other.
pub proof fn is_only_candidate(request: Request, a: Candidate, b: Candidate) {
  require request.agreement.min_rest > 0s
    and request.vacancy.period.start < request.vacancy.period.end
  require a.is_valid(request) and b.is_valid(request) and a.person == b.person
  claim a == b
}
