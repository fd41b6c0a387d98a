// Package relief ranks the ways to cover a vacant ambulance shift, and explains why each person is
// called or passed over. The rules are in the Stet library. This package only copies values.
//
// Times count to the microsecond, and none may be left unset.
package relief

import (
	"errors"
	"time"
)

// Period runs from Start up to, but not including, End.
type Period struct{ Start, End time.Time }

// Cover is someone's agreement to take a seat for part of its shift. It counts as their work.
type Cover struct {
	Person string
	Period Period
}

// Seat is a place on an ambulance for one person, who must have every qualification in Needs.
type Seat struct {
	Needs  []string
	Holder string // A person's ID, or "" if the seat is empty.

	// In the order that they were agreed. For its hours, each replaces the Holder and any earlier one.
	Covers []Cover
}

// Crew is one ambulance for one shift.
type Crew struct {
	ID      string
	Station string
	Shift   Period
	Seats   []Seat
}

// Person is a member of staff.
type Person struct {
	ID             string
	HomeStation    string
	SeniorSince    time.Time // Earlier is more senior.
	Qualifications []string
	Groups         []string // What the agreement's priorities may name, such as "part-time".
	SpareShifts    []Period // On duty, with no seat.
	OtherWork      []Period // Recent and coming hours, apart from SpareShifts, and seats and Covers in Crews.
	Leave          []Period
	OvertimeOffers []Period // All offered in the agreement's counting period, worked or not.

	// Each is the whole of a duty in which they've agreed to take a seat. It counts as work, and the
	// work within it needs no rest between its parts. If several contain a shift, the last counts.
	UnbrokenDuties []Period
}

// Priority prefers either people based at the station that needs them, or the members of a group.
// Set just one of its fields.
type Priority struct {
	SameStation bool
	Group       string
}

// Agreement holds the terms of the staff agreement.
type Agreement struct {
	MinRest    time.Duration // Between any two duties. It must be more than zero.
	MaxMoves   int           // How many people one chain may take out of their seats.
	Priorities []Priority    // The most important comes first.

	// The longest that a shift and its extension may last together. Zero allows no extension.
	MaxExtendedDuty time.Duration

	// The least that someone off duty is called in for. Zero means no minimum.
	MinCallOut time.Duration
}

// Vacancy is the seat to cover. Whoever is due in it, as its Holder or by one of its Covers, is the
// person who is absent. It's refused if the seat changes hands during the Period.
type Vacancy struct {
	Crew     string
	Seat     int      // An index into the crew's Seats.
	Period   Period   // All or part of the crew's shift.
	Declined []string // Those who have said no to this vacancy, or couldn't be reached.
}

// Request is everything that the order depends on.
type Request struct {
	Vacancy   Vacancy
	Crews     []Crew
	People    []Person
	Agreement Agreement
}

// Way is a way to cover a shift.
type Way string

// The ways, in the order that they're tried.
const (
	Spare Way = "spare"
	Moves Way = "moves"

	// The first of the call's Steps runs outside that person's own shift, and any others are moves.
	Extension Way = "extension"

	Overtime Way = "overtime"

	// The first of the call's Steps is overtime for someone off duty, and the others are moves.
	MovesWithOvertime Way = "moves with overtime"
)

// Place names a seat, by its crew's ID and its index in that crew's Seats.
type Place struct {
	Crew string
	Seat int
}

// Step is one person taking one seat.
type Step struct {
	Person string
	From   *Place // The seat that they leave, or nil if they're spare, extended or off duty.
	To     Place
	Period Period // The hours in the seat.

	// Only a call's first step can have overtime. For an extension, it's the parts of Period outside
	// the person's shift, in time order. For someone off duty, it's the whole call-out, as one period.
	// That ends after Period if MinCallOut is longer, and they spend the difference at the station.
	Overtime []Period
}

// Call is one way to cover the vacancy, in which Person takes the vacant seat. That's the last of
// its Steps. Each earlier one fills the seat that the next one empties, so carry them out in order.
type Call struct {
	Person      string
	Way         Way
	Steps       []Step
	Explanation string
}

// Reason is why a person can't take the vacant seat.
type Reason string

// The reasons. Those from PartialShift to TooLong come with a Conflict. CrewShort is also given when
// their crew relies on cover, or they'll be away from their own seat later in its shift.
const (
	Absent         Reason = "absent"
	Declined       Reason = "declined"
	PartialShift   Reason = "partial shift"
	AlreadyWorking Reason = "already working"
	RestBefore     Reason = "rest before"
	RestAfter      Reason = "rest after"
	OnLeave        Reason = "on leave"
	TooLong        Reason = "too long"
	Unqualified    Reason = "unqualified"
	CrewShort      Reason = "crew short"
	NoBackfill     Reason = "no backfill"
)

// Skip is a person who is passed over for the vacant seat. They may still be a backfill in a Call.
type Skip struct {
	Person      string
	Reason      Reason
	Conflict    *Period // The work or leave that's in the way, or the extended duty that's too long.
	Explanation string
}

// Order has each person of the request once, either as a Call's Person or as a Skip's.
type Order struct {
	Calls   []Call // Best first. They're alternatives, so stop at the first that everyone agrees to.
	Skipped []Skip
}

// ErrBadRequest is wrapped by the error for a request that doesn't make sense.
var ErrBadRequest = errors.New("relief: bad request")
