// Works out whether a person is free to be asked, and whether they fit a seat.

import ./request { Period, Place, Request }
import ./roster { Roster }

// What a person would leave in order to help.
pub type Source =
  | spare(Size)  // A position among their spare shifts.
  | seat(Place)
  | off_duty

// Why a person can't take the vacant seat. A Period is the work or leave that's in the way.
pub type Reason =
  | absent
  | declined
  | partial_shift(Period)
  | already_working(Period)
  | rest_before(Period)
  | rest_after(Period)
  | on_leave(Period)
  | unqualified(Text)
  | crew_short  // Another seat on their ambulance isn't properly held.
  | no_backfill

// Someone who is rested, and has no other claim on these hours. They're the rostered shift of
// someone on duty, or else the vacancy's own.
pub data Candidate { person: Size, source: Source, hours: Period }

// Other work has no source, since nobody can be taken off it.
data Work { period: Period, source: Source? }

pub fn as_candidate(roster: Roster, person: Size) -> Candidate fails Reason {
  request = roster.request
  id = request.people[person].id
  if request.seat(roster.vacant).holder == id { fail :absent }
  if request.vacancy.declined.has(id) { fail :declined }

  all_work = work_of(roster, person)
  candidate = on_duty(person, all_work, request.vacancy.period)
    else Candidate { person, source: :off_duty, hours: request.vacancy.period }

  others = all_work.filter(work => work.source != candidate.source)
  if others.first_where(work => work.period.overlaps(candidate.hours)) is some(clash) {
    if candidate.source is :off_duty and clash.source is not none {
      fail :partial_shift(clash.period)
    }

    fail :already_working(clash.period)
  }

  for work in others {
    check_rest(candidate.hours, work.period, request.agreement.min_rest)
  }

  candidate
}

fn work_of(roster: Roster, person: Size) -> List<Work> {
  var all_work = List<Work>()
  for at, period in roster.request.people[person].spare_shifts {
    all_work.push(Work { period, source: :spare(at) })
  }

  for place in roster.seats_held[person] {
    all_work.push(Work { period: roster.request.crews[place.crew].shift, source: :seat(place) })
  }

  for period in roster.request.people[person].other_work {
    all_work.push(Work { period, source: none })
  }

  all_work
}

// Finds a shift that the person could give up, and that lasts for all of the period.
fn on_duty(person: Size, all_work: [Work], period: Period) -> Candidate? {
  for work in all_work {
    if work.source is some(source) and work.period.contains(period) {
      return Candidate { person, source, hours: work.period }
    }
  }

  none
}

fn check_rest(hours: Period, other: Period, min_rest: Duration) fails Reason {
  if other.end <= hours.start {
    if hours.start - other.end < min_rest { fail :rest_before(other) }
  } else if other.start - hours.end < min_rest {
    fail :rest_after(other)
  }
}

// Says what, if anything, keeps a person from holding a seat for a period.
pub fn obstacle(request: Request, person: Size, place: Place, period: Period) -> Reason? {
  who = request.people[person]
  if who.leave.first_where(leave => leave.overlaps(period)) is some(leave) {
    return :on_leave(leave)
  }

  missing = try request.seat(place).needs.first_where(need => not who.qualifications.has(need))
  :unqualified(missing)
}

// Tests whether a seat's holder is qualified for it, and will be there for all of the period.
pub fn is_properly_held(roster: Roster, place: Place, period: Period) -> Bool {
  id = roster.request.seat(place).holder else return false
  holder = roster.positions[id]
  obstacle(roster.request, holder, place, period) is none and work_of(roster, holder).all(work => {
    work.source == :seat(place) or not work.period.overlaps(period)
  })
}
