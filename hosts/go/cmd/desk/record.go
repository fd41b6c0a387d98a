package main

import (
	"slices"

	"relief"
)

// recordAbsence gives leave to whoever the order names as absent, so that later lists know of it.
func recordAbsence(request *relief.Request, order relief.Order) {
	for _, skip := range order.Skipped {
		if skip.Reason == relief.Absent {
			absent := personOf(request, skip.Person)
			absent.Leave = append(absent.Leave, request.Vacancy.Period)
		}
	}
}

// recordCover puts a call that everyone has agreed to into the request, ready for the next vacancy.
func recordCover(request *relief.Request, call relief.Call) {
	// This comes first, while those who move still hold their old seats.
	for _, step := range call.Steps {
		person := personOf(request, step.Person)
		person.UnbrokenDuties = append(person.UnbrokenDuties, wholeDuty(request, step))
	}

	// A seat has one holder for its whole shift, so it only gets a new one if every seat in the call does.
	isPartial := slices.ContainsFunc(call.Steps, func(step relief.Step) bool {
		return !contains(step.Period, crewOf(request, step.To.Crew).Shift)
	})
	for _, step := range call.Steps {
		seat := &crewOf(request, step.To.Crew).Seats[step.To.Seat]
		if isPartial {
			seat.Covers = append(seat.Covers, relief.Cover{Person: step.Person, Period: step.Period})
		} else {
			seat.Holder, seat.Covers = step.Person, nil
		}
	}
}

// wholeDuty joins the hours that a person was asked for to the shift or duty that they help from.
// That's any which overlaps or meets them, since the rest of their work is a full rest away.
func wholeDuty(request *relief.Request, step relief.Step) relief.Period {
	person := personOf(request, step.Person)
	work := slices.Concat(person.SpareShifts, person.UnbrokenDuties)
	for _, crew := range request.Crews {
		if slices.ContainsFunc(crew.Seats, func(seat relief.Seat) bool { return seat.Holder == person.ID }) {
			work = append(work, crew.Shift)
		}
	}

	duty := hoursAsked(step)
	for _, period := range work {
		if period.Start.After(duty.End) || period.End.Before(duty.Start) {
			continue
		}
		if period.Start.Before(duty.Start) {
			duty.Start = period.Start
		}
		if period.End.After(duty.End) {
			duty.End = period.End
		}
	}
	return duty
}

func contains(outer, inner relief.Period) bool {
	return !outer.Start.After(inner.Start) && !outer.End.Before(inner.End)
}

func crewOf(request *relief.Request, id string) *relief.Crew {
	at := slices.IndexFunc(request.Crews, func(crew relief.Crew) bool { return crew.ID == id })
	return &request.Crews[at]
}

func personOf(request *relief.Request, id string) *relief.Person {
	at := slices.IndexFunc(request.People, func(person relief.Person) bool { return person.ID == id })
	return &request.People[at]
}
