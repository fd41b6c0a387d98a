// What the staffing desk passes in.

import ./rules

// From start up to, but not including, end.
pub data Period { start: Moment, end: Moment }

pub fn Period.overlaps(self, other: Period) -> Bool { @start < other.end and other.start < @end }
pub fn Period.contains(self, other: Period) -> Bool { @start <= other.start and other.end <= @end }
pub fn Period.length(self) -> Duration { @end - @start }

// Tests whether two periods overlap, or one starts just as the other ends.
pub fn Period.touches(self, other: Period) -> Bool { @start <= other.end and other.start <= @end }

// From the earlier start to the later end.
pub fn Period.joined(self, other: Period) -> Period {
  Period { start: min(@start, other.start), end: max(@end, other.end) }
}

// Someone who has agreed to take a seat for part of its shift. That counts as their work.
pub data Cover { person: Text, period: Period }

// A place on an ambulance for one person, who must have every qualification that it needs.
pub data Seat {
  needs: List<Text>,
  holder: Text?,             // A person's id.
  covers: List<Cover> = [],  // In the order that they were agreed.
}

// Returns who is meant to be in the seat. A cover replaces the holder, and any earlier cover.
pub fn Seat.due_at(self, time: Moment) -> Text? {
  claim result == rules.due_in(self, time)

  latest = @covers.last_where(cover => cover.period.start <= time < cover.period.end)
  if latest is some(cover) { cover.person } else { @holder }
}

pub fn Seat.has_cover(self, period: Period) -> Bool {
  @covers.any(cover => cover.period.overlaps(period))
}

// One ambulance for one shift. It has a qualified crew when each of its seats is properly held.
pub data Crew { id: Text, station: Text, shift: Period, seats: List<Seat> }

pub data Person {
  id: Text,
  home_station: Text,
  senior_since: Moment,  // Earlier is more senior.
  qualifications: List<Text> = [],
  groups: List<Text> = [],  // What the agreement's priorities may name, such as "part-time".
  spare_shifts: List<Period> = [],  // On duty, with no seat.

  // Recent and coming hours, apart from spare shifts, and seats and covers in the request's crews.
  other_work: List<Period> = [],
  leave: List<Period> = [],

  // All that was offered in the agreement's counting period, whether it was worked or not.
  overtime_offers: List<Period> = [],

  // Each is the whole of a duty in which they've agreed to take a seat. It's work, and the work
  // within it needs no rest between its parts.
  unbroken_duties: List<Period> = [],
}

// Returns the unbroken duty that a shift is part of. A later one replaces an earlier.
pub fn Person.unbroken_duty_around(self, shift: Period) -> Period? {
  claim result == rules.unbroken_duty_around(self, shift)

  @unbroken_duties.last_where(duty => duty.contains(shift))
}

// A spare is at hand for all of their unbroken duty, including any extension that they've agreed
// to.
pub fn Person.spare_hours(self, shift: Period) -> Period { @unbroken_duty_around(shift) else shift }

// A preference for people based at the station that needs them, or for the members of a group.
pub type Priority = same_station | group(Text)

pub data Agreement {
  min_rest: Duration,               // Between any two duties.
  max_moves: Int,                   // How many people one chain may take out of their seats.
  priorities: List<Priority> = [],  // The most important comes first.

  // A shift and its extension together. Zero allows no extension.
  max_extended_duty: Duration = 0s,

  // The least that someone off duty is called in for. Zero means no minimum.
  min_call_out: Duration = 0s,
}

// Returns the hours that someone off duty is called in for, to hold a seat for a period.
pub fn Agreement.call_out(self, period: Period) -> Period {
  Period { ..period, end: max(period.end, period.start + @min_call_out) }
}

// The seat to cover. Whoever is due in it for the period is the person who is absent.
pub data Vacancy {
  crew: Text,
  seat: Int,                  // A position in the crew's seats, from 0.
  period: Period,             // All or part of the crew's shift.
  declined: List<Text> = [],  // Those who have said no to this vacancy, or couldn't be reached.
}

pub data Request { vacancy: Vacancy, crews: List<Crew>, people: List<Person>, agreement: Agreement }

// A seat, by its crew's position in the request and its own position in that crew.
pub data Place { crew: Size, seat: Size }

pub fn Request.seat(self, place: Place) -> read Seat {
  proved require place.crew < @crews.size and place.seat < @crews[place.crew].seats.size

  @crews[place.crew].seats[place.seat]
}
