package main

import (
	"time"

	"relief"
)

// sickCall is a small district on the morning that Sam, the paramedic on Medic 1, calls in sick.
func sickCall() relief.Request {
	midnight := time.Date(2027, 1, 7, 0, 0, 0, 0, time.UTC)
	hours := func(start, end time.Duration) []relief.Period {
		return []relief.Period{{Start: midnight.Add(start * time.Hour), End: midnight.Add(end * time.Hour)}}
	}
	years := func(count int) time.Time { return midnight.AddDate(-count, 0, 0) }
	day := hours(7, 19)
	emt, paramedic := []string{"EMT"}, []string{"EMT", "paramedic"}

	return relief.Request{
		Agreement: relief.Agreement{MinRest: 11 * time.Hour, MaxMoves: 2},
		Vacancy:   relief.Vacancy{Crew: "Medic 1", Seat: 0, Period: day[0]},
		Crews: []relief.Crew{
			{ID: "Medic 1", Station: "North", Shift: day[0], Seats: []relief.Seat{
				{Needs: paramedic, Holder: "Sam"}, {Needs: emt, Holder: "Pat"},
			}},
			{ID: "Medic 2", Station: "South", Shift: day[0], Seats: []relief.Seat{
				{Needs: paramedic, Holder: "Ann"}, {Needs: emt, Holder: "Ben"},
			}},
		},
		People: []relief.Person{
			{ID: "Sam", SeniorSince: years(9), Qualifications: paramedic},
			{ID: "Pat", SeniorSince: years(2), Qualifications: emt},
			{ID: "Ann", SeniorSince: years(12), Qualifications: paramedic},
			{ID: "Ben", SeniorSince: years(4), Qualifications: paramedic},
			{ID: "Eve", SeniorSince: years(1), Qualifications: emt, SpareShifts: day},
			{ID: "Gus", SeniorSince: years(20), Qualifications: paramedic, OvertimeOffers: hours(-65, -53)},
			{ID: "Ida", SeniorSince: years(3), Qualifications: paramedic},
			{ID: "Kim", SeniorSince: years(7), Qualifications: paramedic, OtherWork: hours(-10, 2)},
		},
	}
}
