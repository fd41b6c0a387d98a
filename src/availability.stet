// Works out whether a person is free to be asked, and whether they fit a seat.
//
// A person's shift is the spare shift or seat that they'd help from. An unbroken duty is one that
// the request lists for them. Their whole duty is all that they'd work at a stretch if they helped.

part availability_proofs

import ./request { Agreement, Period, Person, Place, Request }
import ./roster { Roster }
import ./rules
import ./work { Work, find_placement, find_work, is_work_of }

// The shift that a person would help from.
pub type Source =
  | spare(Size)       // A position among their spare shifts.
  | seat(Place)       // They leave it.
  | kept_seat(Place)  // They work all of its shift, and come in early or stay on.
  | off_duty

// Work that overlaps, or is too close to, the hours that a person would be on duty for.
pub data Clash {
  work: Period,
  hours: Period,
  is_extended: Bool = false,  // The hours are a shift and its extension.
}

// Why a person can't take the vacant seat. A Period is the shift or leave that's in the way.
pub type Reason =
  | absent
  | declined
  | partial_shift(Period)
  | already_working(Clash)
  | rest_before(Clash)
  | rest_after(Clash)
  | on_leave(Period)
  | too_long(Period)  // This is the extended duty.
  | unqualified(Text)
  // At some time before their shift ends, they'll be away from their seat, or their ambulance will
  // rely on cover, or another of its seats will lack a free and qualified holder.
  | crew_short
  | no_backfill

// A person, and where they'd help from.
pub data Candidate {
  person: Size,
  source: Source,

  // It spans the vacancy, or can be extended to it. A spare's is all of any unbroken duty that it's
  // in, and someone off duty has none.
  shift: Period?,
}

// It's the source that the person is judged on, and no other could leave them rested.
pub spec fn Candidate.is_chosen(self, request: Request) -> Bool {
  @person < request.people.size
    and rules.shift_of(request, @person, @source) == @shift
    and rules.would_help_from(request, @person, @source)
    and every other: Source {
      other == @source or not rules.is_rested(request, @person, other, request.vacancy.period)
    }
}

// The candidate may be asked, is rested for the vacancy, and has no other claim on it.
pub spec fn Candidate.is_valid(self, request: Request) -> Bool {
  rules.may_be_asked(request, @person)
    and not rules.is_away(request, @person)
    and rules.shift_of(request, @person, @source) == @shift
    and rules.is_rested(request, @person, @source, request.vacancy.period)
}

pub fn Candidate.is_extended_by(self, period: Period) -> Bool {
  @shift is some(shift) and not shift.contains(period)
}

// Returns the unbroken duty that their shift is part of.
fn Candidate.unbroken_duty(self, request: Request) -> Period? {
  proved require @person < request.people.size

  request.people[@person].unbroken_duty_around(try @shift)
}

// Returns all of the hours that they'd be on duty for, if they held a seat for the period.
fn Candidate.whole_duty(self, request: Request, period: Period) -> Period {
  proved require @person < request.people.size

  shift = @shift else return request.agreement.call_out(period)
  (@unbroken_duty(request) else shift).joined(period)
}

// Returns the overtime that a step for this period would take, in time order.
pub fn Candidate.overtime_for(self, agreement: Agreement, period: Period) -> List<Period> {
  shift = @shift else return [agreement.call_out(period)]

  var overtime = List<Period>()
  if period.start < shift.start { overtime.push(Period { ..period, end: shift.start }) }
  if shift.end < period.end { overtime.push(Period { ..period, start: shift.end }) }
  overtime
}

// ---- The shift that a person would help from ----

// Returns where each person would help from, by their position.
pub fn all_candidates(roster: Roster) -> List<Candidate> {
  claim are_all_chosen(roster.request, result)

  List.filled_by(roster.request.people.size, person => as_candidate(roster, person))
}

pub spec fn are_all_chosen(request: Request, candidates: [Candidate]) -> Bool {
  candidates.size == request.people.size and every person, candidate in candidates {
    candidate.person == person and candidate.is_chosen(request)
  }
}

// Picks a person's shift, if they have one that could serve, without asking whether they're free.
fn as_candidate(roster: Roster, person: Size) -> Candidate {
  proved require person < roster.request.people.size
  claim result.person == person and result.is_chosen(roster.request)

  candidate = spanning_shift(roster, person)
    else extendable_shift(roster, person)
    else Candidate { person, source: :off_duty, shift: none }
  proof no_other_source_is_rested(roster.request, candidate)
  candidate
}

// Finds a shift that lasts for all of the vacancy. A spare who has taken a seat for those hours has
// two, in one unbroken duty, and can only help by leaving the seat.
fn spanning_shift(roster: Roster, person: Size) -> Candidate? {
  proved require person < roster.request.people.size
  claim if result is some(found) {
    found.person == person and is_preferred(roster.request, found)
  } else {
    not rules.has_spanning_shift(roster.request, person)
  }

  proof all_work_is_searched(roster.request, person)
  vacancy = roster.request.vacancy.period
  who = roster.request.people[person]
  taken_seat = find_work(roster, person, work => {
    work.kind is :seat(_)
      and work.period.contains(vacancy)
      and who.unbroken_duty_around(work.period) is not none
  })

  shift = taken_seat
    else find_work(roster, person, work => work.is_shift() and work.period.contains(vacancy))
    else return none
  Candidate { person, source: try shift.source(), shift: shift.period }
}

// Finds a shift that the person could come in early for, or stay on after, to cover the vacancy. A
// spare shift is found before a seat in the same unbroken duty. Any others rule each other out.
fn extendable_shift(roster: Roster, person: Size) -> Candidate? {
  proved require person < roster.request.people.size
  proved require not rules.has_spanning_shift(roster.request, person)
  claim if result is some(found) {
    found.person == person and is_preferred(roster.request, found)
  } else {
    not rules.has_extendable_shift(roster.request, person)
  }

  if roster.request.agreement.max_extended_duty == 0s { return none }

  proof all_work_is_searched(roster.request, person)
  vacancy = roster.request.vacancy.period
  shift = try find_work(roster, person, work => {
    work.period.touches(vacancy)
      and (work.kind is :spare(_) or (work.kind is :seat(_) and not work.period.overlaps(vacancy)))
  })

  source: Source = if shift.kind is :seat(place) { :kept_seat(place) } else { try shift.source() }
  Candidate { person, source, shift: shift.period }
}

// ---- Whether they're free for the vacancy ----

pub fn available_among(roster: Roster, candidates: [Candidate]) -> List<Candidate> {
  proved require are_all_chosen(roster.request, candidates)
  claim every each: Candidate { result.has(each) == each.is_valid(roster.request) }

  prove every each: Candidate {
    if each.is_valid(roster.request) { candidates[each.person] == each }
  }

  candidates.filter(candidate => why_unavailable(roster, candidate) is none)
}

// Says what, if anything, rules a candidate out of the vacancy's hours, whatever the seat.
pub fn why_unavailable(roster: Roster, candidate: Candidate) -> Reason? {
  proved require candidate.is_chosen(roster.request)
  claim (result is none) == candidate.is_valid(roster.request)
  claim if result is some(reason) {
    rules.is_true_reason(roster.request, candidate.person, reason)
  }

  request = roster.request
  vacancy = request.vacancy.period
  id = request.people[candidate.person].id
  if request.seat(roster.vacant).due_at(vacancy.start) == id { return :absent }
  if request.vacancy.declined.has(id) { return :declined }

  // This comes before any clash, since the roster may still show shifts that the leave replaces.
  if leave_in_the_way(roster, candidate) is some(leave) { return :on_leave(leave) }
  if why_busy(roster, candidate) is some(reason) { return reason }
  if why_unrested(roster, candidate) is some(reason) { return reason }

  duty = candidate.whole_duty(request, vacancy)
  if candidate.is_extended_by(vacancy) and duty.length() > request.agreement.max_extended_duty {
    return :too_long(duty)
  }

  none
}

// Finds leave during the vacancy, or else during the extended duty or call-out that it would take.
fn leave_in_the_way(roster: Roster, candidate: Candidate) -> Period? {
  proved require candidate.person < roster.request.people.size

  who = roster.request.people[candidate.person]
  vacancy = roster.request.vacancy.period
  if leave_during(who, vacancy) is some(leave) { return leave }

  // Someone who is at work during the vacancy would have no call-out, so they're told of that work.
  is_called_in =
    candidate.source is :off_duty and work_during(roster, candidate.person, vacancy) is none
  if not is_called_in and not candidate.is_extended_by(vacancy) { return none }
  leave_during(who, candidate.whole_duty(roster.request, vacancy))
}

// Names work that a candidate already has during their whole duty in the vacant seat.
fn why_busy(roster: Roster, candidate: Candidate) -> Reason? {
  proved require candidate.is_chosen(roster.request)
  claim (result is none) == is_free_for_vacancy(roster.request, candidate)
  claim if result is some(reason) { names_true_clash(roster.request, candidate, reason) }

  request = roster.request
  vacancy = request.vacancy.period
  duty = candidate.whole_duty(request, vacancy)

  // work_near finds the first work that overlaps the duty, but two kinds of person need more.
  foremost = if candidate.source is :off_duty {
    // Work during the vacancy matters more than work that only overlaps the end of the call-out.
    work_during(roster, candidate.person, vacancy)
  } else if candidate.unbroken_duty(request) is not none {
    // work_near leaves out the parts of an unbroken duty, which can still have them elsewhere.
    work_in_the_way(roster, candidate, vacancy)
  } else {
    none
  }

  work = try (foremost else work_near(roster, candidate, duty, 0s))
  if candidate.source is :off_duty and work.is_shift() and work.period.overlaps(vacancy) {
    return :partial_shift(work.period)
  }

  :already_working(candidate.clash_with(request, work))
}

// Names the work that's nearest to a candidate's whole duty, if it leaves them too little rest.
fn why_unrested(roster: Roster, candidate: Candidate) -> Reason? {
  proved require candidate.is_chosen(roster.request)
    and is_free_for_vacancy(roster.request, candidate)
  claim (result is none) == has_gap(roster.request, candidate, roster.request.agreement.min_rest)
  claim if result is some(reason) { names_true_clash(roster.request, candidate, reason) }

  request = roster.request
  duty = candidate.whole_duty(request, request.vacancy.period)
  var nearest = try work_near(roster, candidate, duty, request.agreement.min_rest)
  while work_near(roster, candidate, duty, gap_between(nearest.period, duty)) is some(nearer) {
    invariant is_other_work(request, candidate.person, candidate.source, nearest)
    invariant 0s <= gap_between(nearest.period, duty) < request.agreement.min_rest

    nearest = nearer
  }

  clash = candidate.clash_with(request, nearest)
  if nearest.period.end <= duty.start { :rest_before(clash) } else { :rest_after(clash) }
}

fn Candidate.clash_with(self, request: Request, work: Work) -> Clash {
  proved require @person < request.people.size

  vacancy = request.vacancy.period
  hours = @whole_duty(request, vacancy)
  Clash { work: work.period, hours, is_extended: @is_extended_by(vacancy) }
}

// ---- Whether they could hold a seat, for a step that may outlast the vacancy ----

// Tests whether a candidate's shift may be extended to a period that contains the vacancy.
pub fn can_extend(roster: Roster, candidate: Candidate, period: Period) -> Bool {
  proved require candidate.person < roster.request.people.size
  claim if candidate.is_valid(roster.request)
      and rules.is_within(roster.request.vacancy.period, period)
      and candidate.source is :spare(_) | :kept_seat(_)
      and candidate.is_extended_by(period) {
    result == rules.is_rested(roster.request, candidate.person, candidate.source, period)
  }

  shift = candidate.shift else return false
  if candidate.source is :kept_seat(_) and shift.overlaps(period) { return false }

  duty = candidate.whole_duty(roster.request, period)
  duty.length() <= roster.request.agreement.max_extended_duty
    and leave_during(roster.request.people[candidate.person], duty) is none
    and is_rested_for(roster, candidate, duty)
    and work_in_the_way(roster, candidate, period) is none
}

// Finds work that keeps a candidate from a step for the period, though it may need no rest. A spare
// need only be free for the step, but a seat's holder can't have left it at any time in its shift.
pub inline fn work_in_the_way(roster: Roster, candidate: Candidate, period: Period) -> Work? {
  proved require candidate.person < roster.request.people.size
  claim if rules.shift_of(roster.request, candidate.person, candidate.source) == candidate.shift
      and candidate.shift is not none {
    (result is none)
      == rules.has_time_for(roster.request, candidate.person, candidate.source, period)
  }

  // The hours between a seat's shift and the end of its unbroken duty aren't theirs to offer.
  if candidate.source is :kept_seat(_)
      and candidate.unbroken_duty(roster.request) is some(duty)
      and duty.overlaps(period) {
    return Work { period: duty, kind: :unbroken_duty }
  }

  hours = if candidate.source is not :spare(_) and candidate.shift is some(shift) {
    shift.joined(period)
  } else {
    period
  }

  work_elsewhere(roster, candidate.person, candidate.source, hours)
}

// Tests whether a candidate would have their rest before and after a duty of these hours.
pub fn is_rested_for(roster: Roster, candidate: Candidate, duty: Period) -> Bool {
  proved require candidate.person < roster.request.people.size

  work_near(roster, candidate, duty, roster.request.agreement.min_rest) is none
}

// Says what, if anything, keeps a person from holding a seat for a period.
pub fn obstacle(request: Request, person: Size, place: Place, period: Period) -> Reason? {
  require person < request.people.size
  proved require rules.is_seat(request, place)
  claim (result is none) == rules.is_fit(request, person, place, period)

  who = request.people[person]
  if leave_during(who, period) is some(leave) { return :on_leave(leave) }

  missing = try request.seat(place).needs.first_where(need => not who.qualifications.has(need))
  :unqualified(missing)
}

fn leave_during(person: Person, period: Period) -> Period? {
  person.leave.first_where(leave => leave.overlaps(period))
}

// ---- Whether a seat's own holder will be there ----

// Tests whether a seat's holder will be on leave, or replaced by cover, at some time in the period.
pub fn is_holder_away(roster: Roster, place: Place, period: Period) -> Bool {
  proved require rules.is_seat(roster.request, place)
  claim result == rules.is_holder_away(roster.request, place, period)

  seat = roster.request.seat(place)
  if seat.has_cover(period) { return true }

  id = seat.holder else return false
  leave_during(roster.request.people[roster.positions[id]], period) is not none
}

// Tests whether a seat's holder is qualified for it, and will be there for all of the period.
pub fn is_properly_held(roster: Roster, place: Place, period: Period) -> Bool {
  proved require rules.is_seat(roster.request, place)
  claim result == rules.is_staffed(roster.request, place, period)

  if roster.request.seat(place).has_cover(period) { return false }

  id = roster.request.seat(place).holder else return false
  holder = roster.positions[id]
  seated = Candidate {
    person: holder,
    source: :seat(place),
    shift: roster.request.crews[place.crew].shift,
  }

  obstacle(roster.request, holder, place, period) is none
    and work_elsewhere(roster, holder, :seat(place), period) is none
    and work_near(roster, seated, period, 0s) is none
}

// ---- Searches of a person's work ----

fn work_during(roster: Roster, person: Size, hours: Period) -> Work? {
  proved require person < roster.request.people.size

  find_work(roster, person, work => work.period.overlaps(hours))
}

// Finds another seat, a cover or other work that a person has during these hours.
inline fn work_elsewhere(roster: Roster, person: Size, source: Source, hours: Period) -> Work? {
  proved require person < roster.request.people.size
  claim (result is none) == rules.is_free(roster.request, person, source, hours)
  claim if result is some(work) {
    is_other_work(roster.request, person, source, work)
      and not rules.are_apart(work.period, hours, 0s)
  }

  find_placement(roster, person, work => {
    work.period.overlaps(hours) and not work.is_shift_of(source)
  })
}

// Finds work that's less than a gap from the hours, apart from what's joined to the candidate's
// shift. With no gap, that's work which overlaps them.
inline fn work_near(roster: Roster, candidate: Candidate, hours: Period, gap: Duration) -> Work? {
  proved require candidate.person < roster.request.people.size
  claim if rules.shift_of(roster.request, candidate.person, candidate.source) == candidate.shift {
    (result is none)
      == rules.is_clear(roster.request, candidate.person, candidate.source, hours, gap)
  }

  claim if result is some(work) {
    is_other_work(roster.request, candidate.person, candidate.source, work)
      and not work.is_joined_to(candidate.source, candidate.unbroken_duty(roster.request))
      and not rules.are_apart(work.period, hours, gap)
  }

  proof all_work_is_searched(roster.request, candidate.person)
  unbroken = candidate.unbroken_duty(roster.request)
  find_work(roster, candidate.person, work => {
    gap_between(work.period, hours) < gap and not work.is_joined_to(candidate.source, unbroken)
  })
}

// This is negative if they overlap.
fn gap_between(a: Period, b: Period) -> Duration { max(a.start - b.end, b.start - a.end) }
