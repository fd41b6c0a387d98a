// Puts all of a person's work in one list, which every check of their hours goes through.

import ./availability { Source }
import ./request { Period, Place, Request }
import ./rules

pub type Kind =
  | spare(Size)  // A position among their spare shifts.
  | seat(Place)
  | committed      // Other work or a cover, which nobody can be taken off.
  | unbroken_duty  // The whole of one. Its parts are listed too.

pub data Work { period: Period, kind: Kind }

// Returns the source that this is the shift of, unless it's work that nobody could help from.
pub fn Work.source(self) -> Source? {
  match @kind {
    :spare(at) => :spare(at)
    :seat(place) => :seat(place)
    :committed | :unbroken_duty => none
  }
}

// A seat is the same work whether it's left or kept.
pub fn Work.is_shift_of(self, source: Source) -> Bool {
  match source {
    :spare(at) => @kind == :spare(at)
    :seat(place) | :kept_seat(place) => @kind == :seat(place)
    :off_duty => false
  }
}

// Tests whether this is the source's shift, or is in the same unbroken duty, and so needs no rest
// from it. Anyone who has a spare shift is extended from that, so it's only joined to a move.
pub fn Work.is_joined_to(self, source: Source, unbroken: Period?) -> Bool {
  @is_shift_of(source)
    or (unbroken is some(duty)
      and duty.contains(@period)
      and (@kind is not :spare(_) or source is :seat(_)))
}

// Tests whether this has the person somewhere other than the source. Just being on duty doesn't.
pub fn Work.is_away_from(self, source: Source) -> Bool {
  @kind is :seat(_) | :committed and not @is_shift_of(source)
}

// Lists a person's work, given the seats that they hold and the hours that they've agreed to cover.
// The order matters, since a skip names the first work that's in the way.
pub fn list_work(request: Request, person: Size, seats: [Place], covers: [Period]) -> List<Work> {
  proved require person < request.people.size
  proved require every place: Place { seats.has(place) == rules.is_held_by(request, place, person) }
  proved require every period: Period {
    covers.has(period) == rules.is_covering(request, person, period)
  }

  claim lists_work(request, person, result)

  who = request.people[person]
  var all_work = List<Work>()
  for at, shift in who.spare_shifts {
    all_work.push(Work { period: who.spare_hours(shift), kind: :spare(at) })
  }

  for place in seats {
    all_work.push(Work { period: request.crews[place.crew].shift, kind: :seat(place) })
  }

  for period in who.other_work { all_work.push(Work { period, kind: :committed }) }
  for period in covers { all_work.push(Work { period, kind: :committed }) }
  for period in who.unbroken_duties { all_work.push(Work { period, kind: :unbroken_duty }) }

  // Each direction is much quicker to prove on its own.
  prove every work in all_work { is_work_of(request, person, work) }
  prove every at, shift in who.spare_shifts {
    all_work.has(Work {
      period: rules.unbroken_duty_around(who, shift) else shift,
      kind: :spare(at),
    })
  }

  prove every place in seats {
    all_work.has(Work { period: request.crews[place.crew].shift, kind: :seat(place) })
  }

  prove every period in who.other_work { all_work.has(Work { period, kind: :committed }) }
  prove every period in covers { all_work.has(Work { period, kind: :committed }) }
  prove every period in who.unbroken_duties { all_work.has(Work { period, kind: :unbroken_duty }) }
  prove every work: Work {
    if is_work_of(request, person, work) { all_work.has(work) }
  }

  all_work
}

pub spec fn lists_work(request: Request, person: Size, all_work: [Work]) -> Bool {
  every work: Work { all_work.has(work) == is_work_of(request, person, work) }
}

spec fn is_work_of(request: Request, person: Size, work: Work) -> Bool {
  person < request.people.size and match work.kind {
    :spare(at) => rules.shift_of(request, person, :spare(at)) == work.period
    :seat(place) => rules.shift_of(request, person, :seat(place)) == work.period
    :committed => rules.is_committed(request, person, work.period)
    :unbroken_duty => request.people[person].unbroken_duties.has(work.period)
  }
}
