// A person's work, and the one search of it that every check of their hours goes through.

import ./availability { Source }
import ./request { Period, Place, Request }
import ./roster { Roster }
import ./rules

pub type Kind =
  | spare(Size)  // A position among their spare shifts.
  | seat(Place)
  | committed      // Other work or a cover, which nobody can be taken off.
  | unbroken_duty  // The whole of one. Its parts are work too.

pub data Work { period: Period, kind: Kind }

// Returns the source that this is the shift of, unless it's work that nobody could help from.
pub fn Work.source(self) -> Source? {
  match @kind {
    :spare(at) => :spare(at)
    :seat(place) => :seat(place)
    :committed | :unbroken_duty => none
  }
}

pub fn Work.is_shift(self) -> Bool { @kind is :spare(_) | :seat(_) }

// A seat is the same work whether it's left or kept.
pub fn Work.is_shift_of(self, source: Source) -> Bool {
  match source {
    :spare(at) => @kind == :spare(at)
    :seat(place) | :kept_seat(place) => @kind == :seat(place)
    :off_duty => false
  }
}

// Tests whether this is the source's shift, or is in the same unbroken duty, and so needs no rest
// from it. Anyone who has a spare shift is extended from that, so it's only joined to a move.
pub fn Work.is_joined_to(self, source: Source, unbroken: Period?) -> Bool {
  @is_shift_of(source)
    or (unbroken is some(duty)
      and duty.contains(@period)
      and (@kind is not :spare(_) or source is :seat(_)))
}

// Finds the first of a person's work that passes a test. The order decides which work a skip names.
// It may be asked for every person and seat, so it builds no list, and is inlined along with the
// searches that use it.
pub inline fn find_work(roster: Roster, person: Size, test: pure fn(Work) -> Bool) -> Work? {
  proved require person < roster.request.people.size
  claim if result is some(work) { is_work_of(roster.request, person, work) and test(work) }
  claim if result is none {
    every work: Work {
      if is_work_of(roster.request, person, work) { not test(work) }
    }
  }

  // Spare shifts come first.
  claim if result is some(found) and found.kind is not :spare(_) {
    every work: Work {
      if work.kind is :spare(_) and is_work_of(roster.request, person, work) { not test(work) }
    }
  }

  who = roster.request.people[person]
  for at, shift in who.spare_shifts {
    work = Work { period: who.spare_hours(shift), kind: :spare(at) }
    if test(work) { return work }
  }

  find_placement(roster, person, test) else first_of(who.unbroken_duties, :unbroken_duty, test)
}

// Searches just the work that has a person in one place: their seats, other work and covers.
pub inline fn find_placement(roster: Roster, person: Size, test: pure fn(Work) -> Bool) -> Work? {
  proved require person < roster.request.people.size
  claim if result is some(work) {
    work.kind is :seat(_) | :committed and is_work_of(roster.request, person, work) and test(work)
  }

  claim if result is none {
    every work: Work {
      if work.kind is :seat(_) | :committed and is_work_of(roster.request, person, work) {
        not test(work)
      }
    }
  }

  for place in roster.seats_held[person] {
    work = Work { period: roster.request.crews[place.crew].shift, kind: :seat(place) }
    if test(work) { return work }
  }

  first_of(roster.request.people[person].other_work, :committed, test)
    else first_of(roster.hours_covered[person], :committed, test)
}

inline fn first_of(periods: [Period], kind: Kind, test: pure fn(Work) -> Bool) -> Work? {
  period = try periods.first_where(each => test(Work { period: each, kind }))
  Work { period, kind }
}

pub spec fn is_work_of(request: Request, person: Size, work: Work) -> Bool {
  person < request.people.size and match work.kind {
    :spare(at) => rules.shift_of(request, person, :spare(at)) == work.period
    :seat(place) => rules.shift_of(request, person, :seat(place)) == work.period
    :committed => rules.is_committed(request, person, work.period)
    :unbroken_duty => request.people[person].unbroken_duties.has(work.period)
  }
}
