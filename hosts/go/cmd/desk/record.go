package main

import (
	"slices"

	"relief"
)

// recordAbsence gives leave to whoever the order names as absent, so that later lists know of it.
func recordAbsence(request *relief.Request, order relief.Order) {
	for _, skip := range order.Skipped {
		if skip.Reason == relief.Absent {
			absent := personOf(request, skip.Person)
			absent.Leave = append(absent.Leave, request.Vacancy.Period)
		}
	}
}

// recordCover puts a call that everyone has agreed to into the request, ready for the next vacancy.
func recordCover(request *relief.Request, call relief.Call) {
	// A seat has one holder for its whole shift. If it has had cover, that holder may be at work
	// elsewhere, and their rest is measured from it.
	isPartial := slices.ContainsFunc(call.Steps, func(step relief.Step) bool {
		crew := crewOf(request, step.To.Crew)
		return !contains(step.Period, crew.Shift) || len(crew.Seats[step.To.Seat].Covers) > 0
	})
	for _, step := range call.Steps {
		if isPartial {
			addCover(request, step)
		} else {
			changeSeat(request, step)
		}
	}
}

func addCover(request *relief.Request, step relief.Step) {
	seat := &crewOf(request, step.To.Crew).Seats[step.To.Seat]
	seat.Covers = append(seat.Covers, relief.Cover{Person: step.Person, Period: step.Period})
	if end := hoursAsked(step).End; end.After(step.Period.End) {
		person := personOf(request, step.Person)
		person.OtherWork = append(person.OtherWork, relief.Period{Start: step.Period.End, End: end})
	}
}

// changeSeat keeps any of the person's old shift or call-out that the new seat lacks, as those hours
// need rest too.
func changeSeat(request *relief.Request, step relief.Step) {
	crewOf(request, step.To.Crew).Seats[step.To.Seat].Holder = step.Person

	person, duty := personOf(request, step.Person), hoursAsked(step)
	spare := slices.IndexFunc(person.SpareShifts, func(p relief.Period) bool { return overlaps(p, step.Period) })
	if step.From != nil {
		duty = crewOf(request, step.From.Crew).Shift
	} else if spare >= 0 {
		duty = person.SpareShifts[spare]
		person.SpareShifts = slices.Concat(person.SpareShifts[:spare], person.SpareShifts[spare+1:])
	}
	if duty.Start.Before(step.Period.Start) {
		person.OtherWork = append(person.OtherWork, relief.Period{Start: duty.Start, End: step.Period.Start})
	}
	if duty.End.After(step.Period.End) {
		person.OtherWork = append(person.OtherWork, relief.Period{Start: step.Period.End, End: duty.End})
	}
}

func contains(outer, inner relief.Period) bool {
	return !outer.Start.After(inner.Start) && !outer.End.Before(inner.End)
}

func overlaps(a, b relief.Period) bool {
	return a.Start.Before(b.End) && b.Start.Before(a.End)
}

func crewOf(request *relief.Request, id string) *relief.Crew {
	at := slices.IndexFunc(request.Crews, func(crew relief.Crew) bool { return crew.ID == id })
	return &request.Crews[at]
}

func personOf(request *relief.Request, id string) *relief.Person {
	at := slices.IndexFunc(request.People, func(person relief.Person) bool { return person.ID == id })
	return &request.People[at]
}
