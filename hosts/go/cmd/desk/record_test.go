package main

import (
	"slices"
	"testing"
	"time"

	"relief"
)

// hours counts from midnight on the day of the sample.
func hours(start, end int) relief.Period {
	at := func(hour int) time.Time { return time.Date(2027, 1, 7, hour, 0, 0, 0, time.UTC) }
	return relief.Period{Start: at(start), End: at(end)}
}

func callsFor(t *testing.T, request relief.Request) []relief.Call {
	t.Helper()
	order, err := relief.CallOrder(request)
	if err != nil {
		t.Fatal(err)
	}
	return order.Calls
}

// accept records that everyone in this person's call has said yes.
func accept(t *testing.T, request *relief.Request, id string) {
	t.Helper()
	calls := callsFor(t, *request)
	recordCover(request, calls[slices.IndexFunc(calls, func(call relief.Call) bool { return call.Person == id })])
}

// expectCalled asks about an empty seat on one more ambulance.
func expectCalled(t *testing.T, request relief.Request, need string, shift relief.Period, want ...string) {
	t.Helper()
	extra := relief.Crew{ID: "Medic 3", Shift: shift, Seats: []relief.Seat{{Needs: []string{need}}}}
	request.Crews = append(slices.Clone(request.Crews), extra)
	request.Vacancy = relief.Vacancy{Crew: extra.ID, Period: shift}
	var got []string
	for _, call := range callsFor(t, request) {
		got = append(got, call.Person)
	}
	if !slices.Equal(got, want) {
		t.Errorf("called %v, want %v", got, want)
	}
}

func TestTheEndOfASpareShiftStillNeedsRest(t *testing.T) {
	request := sickCall()
	personOf(&request, "Eve").SpareShifts = []relief.Period{hours(7, 23)}
	accept(t, &request, "Ben")
	expectCalled(t, request, "EMT", hours(30, 42), "Ann", "Sam", "Kim", "Ben", "Ida", "Pat", "Gus")
}

func TestWhoeverWasCoveredIsStillSick(t *testing.T) {
	request := sickCall()
	accept(t, &request, "Ben")
	expectCalled(t, request, "paramedic", hours(7, 19), "Ida", "Gus")
}

func TestWhoeverCoveredAMorningIsNotMovedInTheAfternoon(t *testing.T) {
	request := sickCall()
	request.Crews[0].Seats[0].Needs = []string{"EMT"}
	request.Vacancy.Period = hours(7, 13)
	accept(t, &request, "Ida")
	personOf(&request, "Sam").Leave = []relief.Period{hours(7, 19)}
	expectCalled(t, request, "paramedic", hours(13, 19), "Ben", "Kim", "Gus")
}

func TestACrewThatWasMadeUpCanLendAgain(t *testing.T) {
	request := sickCall()
	accept(t, &request, "Ben")
	ida := personOf(&request, "Ida")
	ida.Qualifications, ida.SpareShifts = []string{"EMT"}, []relief.Period{hours(7, 19)}
	personOf(&request, "Eve").Qualifications = []string{"EMT", "paramedic"}
	personOf(&request, "Pat").Qualifications = []string{"EMT", "paramedic"}
	expectCalled(t, request, "paramedic", hours(7, 19), "Pat", "Eve", "Gus")
}

func TestABackfillOnOvertimeNeedsRestAfterTheLendingShift(t *testing.T) {
	for _, vacancy := range []relief.Period{hours(7, 19), hours(9, 13)} {
		request := overtimeMorning()
		request.Vacancy.Period = vacancy
		request.Crews[1].Shift = hours(7, 21)
		accept(t, &request, "Ben")
		expectCalled(t, request, "EMT", hours(31, 43), "Sam", "Pat")
		expectCalled(t, request, "EMT", hours(32, 44), "Ann", "Sam", "Ben", "Pat", "Oli")
	}
}
