package main

// This file follows what everyone really does in a run, hour by hour. It mustn't use the desk's own
// way of recording a call, or one slip could change both.

import (
	"slices"

	"relief"
)

// hourOf is what one person really does in one hour.
type hourOf struct {
	isOnDuty, isSick bool
	seat             relief.Place
}

// truth follows everyone hour by hour, apart from the request that the desk keeps.
type truth map[string]*[72]hourOf

func overlaps(a, b relief.Period) bool {
	return a.Start.Before(b.End) && b.Start.Before(a.End)
}

func (world truth) set(id string, period relief.Period, to hourOf) {
	for _, hour := range hoursIn(period) {
		world[id][hour] = to
	}
}

// sitter returns who is in a seat for all of a period, or "".
func (world truth) sitter(seat relief.Place, period relief.Period) string {
	for id, day := range world {
		isThere := true
		for _, hour := range hoursIn(period) {
			isThere = isThere && day[hour].seat == seat
		}
		if isThere {
			return id
		}
	}
	return ""
}

// rota says who is due in each seat in each hour, whether or not they're sick.
type rota map[relief.Place]*[72]string

func rotaOf(request relief.Request) rota {
	due := rota{}
	for _, crew := range request.Crews {
		for at, seat := range crew.Seats {
			place := relief.Place{Crew: crew.ID, Seat: at}
			due[place] = new([72]string)
			due.set(place, crew.Shift, seat.Holder)
		}
	}
	return due
}

func (due rota) set(seat relief.Place, period relief.Period, id string) {
	for _, hour := range hoursIn(period) {
		due[seat][hour] = id
	}
}

// during returns who is due in a seat in a period, in the order that it changes hands.
func (due rota) during(seat relief.Place, period relief.Period) []string {
	all := hoursIn(period)
	return slices.Compact(slices.Clone(due[seat][all[0] : all[len(all)-1]+1]))
}

// callOut is how long someone who is called in for a step really stays.
func callOut(step relief.Step, agreement relief.Agreement) relief.Period {
	length := max(step.Period.End.Sub(step.Period.Start), agreement.MinCallOut)
	return relief.Period{Start: step.Period.Start, End: step.Period.Start.Add(length)}
}

// carryOut puts everyone in a call where they've agreed to be.
func (r *run) carryOut(call relief.Call) {
	if first := call.Steps[0]; call.Way == relief.Overtime || call.Way == relief.MovesWithOvertime {
		stay := callOut(first, r.request.Agreement)
		r.world.set(first.Person, stay, hourOf{isOnDuty: true})
		if stay.End.After(first.Period.End) {
			r.seen["lengthened"]++
		}
	}
	isPartial := slices.ContainsFunc(call.Steps, func(step relief.Step) bool {
		return step.Period != r.crew(step.To.Crew).Shift
	})
	for i, step := range call.Steps {
		if step.From != nil {
			r.world.set(step.Person, call.Steps[i-1].Period, hourOf{isOnDuty: true})
			if isPartial {
				r.moved[step.Person] = append(r.moved[step.Person], r.crew(step.From.Crew).Shift)
			}
		}
		r.world.set(step.Person, step.Period, hourOf{isOnDuty: true, seat: step.To})
		r.due.set(step.To, step.Period, step.Person)
	}
}
