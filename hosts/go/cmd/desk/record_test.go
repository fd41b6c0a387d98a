package main

import (
	"slices"
	"testing"
	"time"

	"relief"
)

// hours counts from midnight on the day of the sample.
func hours(start, end int) relief.Period {
	at := func(hour int) time.Time { return time.Date(2027, 1, 7, hour, 0, 0, 0, time.UTC) }
	return relief.Period{Start: at(start), End: at(end)}
}

func orderFor(t *testing.T, request relief.Request) relief.Order {
	t.Helper()
	order, err := relief.CallOrder(request)
	if err != nil {
		t.Fatal(err)
	}
	return order
}

// accept records that everyone in this person's call has said yes.
func accept(t *testing.T, request *relief.Request, id string) {
	t.Helper()
	order := orderFor(t, *request)
	at := slices.IndexFunc(order.Calls, func(call relief.Call) bool { return call.Person == id })
	recordAbsence(request, order)
	recordCover(request, order.Calls[at])
}

// withEmptySeat asks about an empty seat on one more ambulance.
func withEmptySeat(request relief.Request, need string, shift relief.Period) relief.Request {
	extra := relief.Crew{ID: "Medic 3", Shift: shift, Seats: []relief.Seat{{Needs: []string{need}}}}
	request.Crews = append(slices.Clone(request.Crews), extra)
	request.Vacancy = relief.Vacancy{Crew: extra.ID, Period: shift}
	return request
}

func expectCalled(t *testing.T, request relief.Request, need string, shift relief.Period, want ...string) {
	t.Helper()
	var got []string
	for _, call := range orderFor(t, withEmptySeat(request, need, shift)).Calls {
		got = append(got, call.Person)
	}
	if !slices.Equal(got, want) {
		t.Errorf("called %v, want %v", got, want)
	}
}

func TestTheEndOfASpareShiftStillNeedsRest(t *testing.T) {
	request := sickCall()
	personOf(&request, "Eve").SpareShifts = []relief.Period{hours(7, 23)}
	accept(t, &request, "Ben")
	expectCalled(t, request, "EMT", hours(30, 42), "Ann", "Sam", "Kim", "Ben", "Ida", "Pat", "Gus")
}

func TestWhoeverWasCoveredIsStillSick(t *testing.T) {
	request := sickCall()
	accept(t, &request, "Ben")
	expectCalled(t, request, "paramedic", hours(7, 19), "Ida", "Gus")
}

func TestWhoeverCoveredAMorningIsNotMovedInTheAfternoon(t *testing.T) {
	request := sickCall()
	request.Crews[0].Seats[0].Needs = []string{"EMT"}
	request.Vacancy.Period = hours(7, 13)
	accept(t, &request, "Ida")
	personOf(&request, "Sam").Leave = []relief.Period{hours(7, 19)}
	expectCalled(t, request, "paramedic", hours(13, 19), "Ben", "Kim", "Gus")
}

func TestACrewThatWasMadeUpCanLendAgain(t *testing.T) {
	request := sickCall()
	accept(t, &request, "Ben")
	ida := personOf(&request, "Ida")
	ida.Qualifications, ida.SpareShifts = []string{"EMT"}, []relief.Period{hours(7, 19)}
	personOf(&request, "Eve").Qualifications = []string{"EMT", "paramedic"}
	personOf(&request, "Pat").Qualifications = []string{"EMT", "paramedic"}
	expectCalled(t, request, "paramedic", hours(7, 19), "Pat", "Eve", "Gus")
}

func TestABackfillOnOvertimeNeedsRestAfterTheLendingShift(t *testing.T) {
	for _, vacancy := range []relief.Period{hours(7, 19), hours(9, 13)} {
		request := overtimeMorning()
		request.Vacancy.Period = vacancy
		request.Crews[1].Shift = hours(7, 21)
		accept(t, &request, "Ben")
		expectCalled(t, request, "EMT", hours(31, 43), "Sam", "Pat")
		expectCalled(t, request, "EMT", hours(32, 44), "Ann", "Sam", "Ben", "Pat", "Oli")
	}
}

// expectOutcome compares the way that a person is called for an EMT's seat, or why they're skipped.
func expectOutcome(t *testing.T, request relief.Request, shift relief.Period, id string, want any) {
	t.Helper()
	order, err := relief.CallOrder(withEmptySeat(request, "EMT", shift))
	if err != nil {
		t.Fatal(err)
	}
	outcomes := map[string]any{}
	for _, call := range order.Calls {
		outcomes[call.Person] = call.Way
	}
	for _, skip := range order.Skipped {
		outcomes[skip.Person] = skip.Reason
	}
	if outcomes[id] != want {
		t.Errorf("%s got %v, want %v", id, outcomes[id], want)
	}
}

func TestWhoeverStayedOnNeedsRestAfterTheWholeDuty(t *testing.T) {
	for _, vacancy := range []relief.Period{hours(7, 19), hours(9, 13)} {
		request := lateMorning()
		request.Vacancy.Period = vacancy
		request.Vacancy.Declined = []string{"Vic"}
		accept(t, &request, "Ben")
		expectOutcome(t, request, hours(31, 43), "Una", relief.RestBefore)
		expectOutcome(t, request, hours(32, 44), "Una", relief.Overtime)
	}
}

func TestASecondExtensionCountsTheFirst(t *testing.T) {
	request := lateMorning()
	accept(t, &request, "Ben")
	expectOutcome(t, request, hours(21, 23), "Una", relief.Extension)
	expectOutcome(t, request, hours(21, 24), "Una", relief.TooLong)

	// The hour before her new seat's shift is part of the same duty.
	request = lateMorning()
	personOf(&request, "Una").SpareShifts = []relief.Period{hours(6, 19)}
	accept(t, &request, "Ben")
	expectOutcome(t, request, hours(21, 22), "Una", relief.Extension)
	expectOutcome(t, request, hours(21, 23), "Una", relief.TooLong)
}

func TestWhoeverWasCalledInNeedsRestAfterTheWholeCallOut(t *testing.T) {
	for _, shift := range []relief.Period{hours(7, 19), hours(7, 9)} {
		request := withSamLate(sickCall())
		request.Crews[0].Shift = shift
		accept(t, &request, "Ida")
		expectOutcome(t, request, hours(10, 14), "Ida", relief.AlreadyWorking)
		expectOutcome(t, request, hours(21, 33), "Ida", relief.RestBefore)
		expectOutcome(t, request, hours(22, 34), "Ida", relief.Overtime)
	}
}
