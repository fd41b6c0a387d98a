package relief

import (
	"errors"
	"reflect"
	"sync"
	"testing"
	"time"
)

var midnight = time.Date(2027, 1, 7, 0, 0, 0, 0, time.FixedZone("desk", -5*3600))

func hours(start, end time.Duration) Period {
	return Period{midnight.Add(start * time.Hour), midnight.Add(end * time.Hour)}
}

var (
	day       = hours(7, 19)
	emt       = []string{"emt"}
	paramedic = []string{"emt", "paramedic"}
)

// sickCall has calls by spare staff, moves and overtime, and someone for every reason but TooLong.
// It has no extension, minimum call-out, cover or unbroken duty.
func sickCall() Request {
	people := []Person{
		{ID: "Sam"},
		{ID: "Ben"},
		{ID: "Eve", Qualifications: emt, SpareShifts: []Period{day}},
		{ID: "Zoë", SpareShifts: []Period{day}},
		{ID: "Offered", OvertimeOffers: []Period{hours(-48, -36)}},
		{ID: "Junior", SeniorSince: midnight},
		{ID: "Senior"},
		{ID: "Near", HomeStation: "North", OvertimeOffers: []Period{hours(-48, -36)}},
		{ID: "Part", Groups: []string{"part-time"}},
		{ID: "Said no"},
		{ID: "Half", SpareShifts: []Period{hours(7, 12)}},
		{ID: "Busy", OtherWork: []Period{hours(9, 17)}},
		{ID: "Late", OtherWork: []Period{hours(-10, 2)}},
		{ID: "Early", OtherWork: []Period{hours(23, 31)}},
		{ID: "Away", Leave: []Period{hours(0, 24)}},
		{ID: "Alone"},
		{ID: "Ann"},
	}
	for i := range people {
		if people[i].Qualifications == nil {
			people[i].Qualifications = paramedic
		}
		if people[i].SeniorSince.IsZero() {
			people[i].SeniorSince = midnight.AddDate(-5, 0, 0)
		}
	}
	return Request{
		Vacancy: Vacancy{Crew: "M1", Seat: 1, Period: day, Declined: []string{"Said no"}},
		Crews: []Crew{
			{"M3", "East", day, []Seat{{emt, "Alone", nil}, {emt, "", nil}}},
			{"M1", "North", day, []Seat{{emt, "", nil}, {paramedic, "Sam", nil}}},
			{"M2", "South", day, []Seat{{emt, "Ben", nil}, {paramedic, "Ann", nil}}},
		},
		People:    people,
		Agreement: Agreement{11 * time.Hour, 2, []Priority{{Group: "part-time"}, {SameStation: true}}, 0, 0},
	}
}

func mustOrder(t testing.TB, request Request) Order {
	t.Helper()
	order, err := CallOrder(request)
	if err != nil {
		t.Fatal(err)
	}
	return order
}

func expect[T any](t *testing.T, got, want T) {
	t.Helper()
	if !reflect.DeepEqual(got, want) {
		t.Errorf("got  %+v\nwant %+v", got, want)
	}
}

func TestCallsComeInOrder(t *testing.T) {
	calls := mustOrder(t, sickCall()).Calls
	var got []string
	for _, call := range calls {
		got = append(got, call.Person+" "+string(call.Way))
	}
	expect(t, got, []string{
		"Zoë spare", "Ben moves",
		"Part overtime", "Near overtime", "Senior overtime", "Junior overtime", "Offered overtime",
	})
	expect(t, calls[1].Steps, []Step{
		{Person: "Eve", To: Place{"M2", 0}, Period: day},
		{Person: "Ben", From: &Place{"M2", 0}, To: Place{"M1", 1}, Period: day},
	})
	expect(t, calls[1].Explanation, "Ben can leave a seat on M2 once Eve (spare) takes a seat on M2. "+
		"Comes after Zoë, as spare staff come before moves.")
}

func TestEachStepKeepsItsOwnHours(t *testing.T) {
	request := sickCall()
	request.Vacancy.Period = hours(9, 13)
	request.Crews[2].Shift = hours(6, 17)
	expect(t, mustOrder(t, request).Calls[1].Steps, []Step{
		{Person: "Eve", To: Place{"M2", 0}, Period: hours(9, 17)},
		{Person: "Ben", From: &Place{"M2", 0}, To: Place{"M1", 1}, Period: hours(9, 13)},
	})
}

func TestOvertimeCanBackfillAMove(t *testing.T) {
	request := sickCall()
	request.People[2].SpareShifts = nil
	request.Crews[2].Shift = hours(7, 21)
	calls := mustOrder(t, request).Calls
	last := calls[len(calls)-1]
	expect(t, last.Way, MovesWithOvertime)
	expect(t, last.Steps, []Step{
		{Person: "Eve", To: Place{"M2", 0}, Period: hours(7, 21), Overtime: []Period{hours(7, 21)}},
		{Person: "Ben", From: &Place{"M2", 0}, To: Place{"M1", 1}, Period: day},
	})
}

func TestACallOutRunsOnAfterAShortStep(t *testing.T) {
	request := sickCall()
	request.Vacancy.Period = hours(17, 19)
	request.Agreement.MinCallOut = 4 * time.Hour
	expect(t, mustOrder(t, request).Calls[2].Steps, []Step{
		{Person: "Part", To: Place{"M1", 1}, Period: hours(17, 19), Overtime: []Period{hours(17, 21)}},
	})
}

func TestAShiftCanBeExtendedUpToTheLimit(t *testing.T) {
	request := sickCall()
	request.People[10].SpareShifts = []Period{hours(9, 17)}
	request.Agreement.MaxExtendedDuty = 12 * time.Hour
	call := mustOrder(t, request).Calls[2]
	expect(t, call.Way, Extension)
	expect(t, call.Steps, []Step{
		{Person: "Half", To: Place{"M1", 1}, Period: day, Overtime: []Period{hours(7, 9), hours(17, 19)}},
	})

	request.People[10].SpareShifts = []Period{hours(6, 17)}
	duty := hours(6, 19)
	expect(t, mustOrder(t, request).Skipped[3], Skip{
		Person: "Half", Reason: TooLong, Conflict: &duty,
		Explanation: "Half would have an extended duty that's too long for the agreement (13h against 12h).",
	})
}

func TestWhoeverStaysOnLeavesNoSeat(t *testing.T) {
	request := sickCall()
	request.People[6].ID = "Nia"
	request.Crews = append(request.Crews, Crew{"N1", "North", hours(-5, 7), []Seat{{paramedic, "Nia", nil}}})
	request.Agreement.MaxExtendedDuty = 24 * time.Hour
	expect(t, mustOrder(t, request).Calls[3].Steps, []Step{
		{Person: "Nia", To: Place{"M1", 1}, Period: day, Overtime: []Period{day}},
	})
}

func TestEveryoneElseHasAReason(t *testing.T) {
	skipped := mustOrder(t, sickCall()).Skipped
	expect(t, skipped[0].Explanation, "Sam is the one who is absent.")
	for i := range skipped {
		skipped[i].Explanation = ""
	}
	during := func(start, end time.Duration) *Period {
		period := hours(start, end)
		return &period
	}
	expect(t, skipped, []Skip{
		{Person: "Sam", Reason: Absent},
		{Person: "Eve", Reason: Unqualified},
		{Person: "Said no", Reason: Declined},
		{Person: "Half", Reason: PartialShift, Conflict: during(7, 12)},
		{Person: "Busy", Reason: AlreadyWorking, Conflict: during(9, 17)},
		{Person: "Late", Reason: RestBefore, Conflict: during(-10, 2)},
		{Person: "Early", Reason: RestAfter, Conflict: during(23, 31)},
		{Person: "Away", Reason: OnLeave, Conflict: during(0, 24)},
		{Person: "Alone", Reason: CrewShort},
		{Person: "Ann", Reason: NoBackfill},
	})
}

func TestBadRequestsAreRefused(t *testing.T) {
	for message, spoil := range map[string]func(*Request){
		`two people have the id "Sam"`:                        func(r *Request) { r.People[1].ID = "Sam" },
		`no crew has the id "M1"`:                             func(r *Request) { r.Crews = nil },
		`the agreement's minimum rest must be more than zero`: func(r *Request) { r.Agreement = Agreement{} },
		`the agreement's longest extended duty is negative`:   func(r *Request) { r.Agreement.MaxExtendedDuty = -1 },
		`the agreement's minimum call-out is negative`:        func(r *Request) { r.Agreement.MinCallOut = -1 },
		`person "" has no ID`:                                 func(r *Request) { r.People[1].ID = "" },
		`crew "M3" has text that isn't UTF-8`:                 func(r *Request) { r.Crews[0].Station = "\xff" },
		`the vacancy has a time that isn't set`:               func(r *Request) { *r = Request{} },
		`person "Ben" has a time that's out of range`: func(r *Request) {
			r.People[1].SeniorSince = midnight.AddDate(600_000, 0, 0)
		},
		`the minimum call-out would end at a time that's out of range`: func(r *Request) {
			r.Vacancy.Period = Period{time.Unix(maxSeconds-2, 0), time.Unix(maxSeconds-1, 0)}
			r.Crews[1].Shift, r.Agreement.MinCallOut = r.Vacancy.Period, time.Hour
		},
		`the agreement has a priority that doesn't set just one of SameStation and Group`: func(r *Request) {
			r.Agreement.Priorities[0] = Priority{}
		},
	} {
		request := sickCall()
		spoil(&request)
		_, err := CallOrder(request)
		if !errors.Is(err, ErrBadRequest) || err.Error() != "relief: bad request: "+message {
			t.Errorf("got %v, want %s", err, message)
		}
	}
}

func TestDesksCanCallAtOnce(t *testing.T) {
	var desks sync.WaitGroup
	for _, person := range sickCall().People {
		request := sickCall()
		request.Vacancy.Declined = []string{person.ID}
		want := mustOrder(t, request)
		desks.Add(1)
		go func() {
			defer desks.Done()
			for range 100 {
				got, err := CallOrder(request)
				expect(t, err, nil)
				expect(t, got, want)
			}
		}()
	}
	desks.Wait()
}
