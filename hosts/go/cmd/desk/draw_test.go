package main

// This file draws the districts and vacancies for run_test.go.

import (
	"fmt"
	"math/rand/v2"
	"time"

	"relief"
)

const minRest = 11   // In hours, as in the sample.
const maxDuty = 18   // In hours, where extension is allowed.
const minCallOut = 8 // In hours, where there's a minimum.

// kind is one kind of district, and says how its run of vacancies goes.
type kind struct {
	name                 string
	districts, vacancies int // How many districts there are, and how many vacancies each has.
	drawVacancy          func(*run) (relief.Place, relief.Period)

	hasExtension, hasMinCallOut bool
	takesLastCall               bool // Moves with overtime come last, so they're seldom reached otherwise.
}

var kinds = []kind{
	{name: "plain", districts: 2000, vacancies: 6, drawVacancy: (*run).drawVacancy},
	{name: "last call taken", districts: 1000, vacancies: 6, drawVacancy: (*run).drawVacancy, takesLastCall: true},
	{name: "extension", districts: 3000, vacancies: 6, drawVacancy: (*run).drawVacancy, hasExtension: true},
	{
		name: "minimum call-out", districts: 3000, vacancies: 6, drawVacancy: (*run).drawVacancy,
		hasExtension: true, hasMinCallOut: true,
	},
	{
		name: "many short vacancies", districts: 3000, vacancies: 10, drawVacancy: (*run).drawShortVacancy,
		hasExtension: true, hasMinCallOut: true,
	},
}

func (k kind) drawDistrict(rng *rand.Rand) (relief.Request, truth) {
	request, world := drawDays(rng)
	if k.hasExtension {
		addMeetingShifts(rng, &request, world)
	}
	if k.hasMinCallOut {
		request.Agreement.MinCallOut = minCallOut * time.Hour
	}
	return request, world
}

// drawDays has four crews of two on each of two days, and six people who are spare or off duty.
func drawDays(rng *rand.Rand) (relief.Request, truth) {
	request, world := relief.Request{Agreement: sickCall().Agreement}, truth{}
	skills := []string{"EMT", "paramedic"}
	for i := range 22 {
		id := fmt.Sprint("P", i)
		world[id] = new([72]hourOf)
		request.People = append(request.People, relief.Person{
			ID: id, SeniorSince: hours(-rng.IntN(99), 0).Start, Qualifications: skills[:1+rng.IntN(2)],
		})
	}
	shift := func(day int) relief.Period {
		return hours(24*day+[]int{7, 7, 7, 4}[rng.IntN(4)], 24*day+[]int{19, 19, 19, 23}[rng.IntN(4)])
	}
	for i := range 8 {
		crew := relief.Crew{ID: fmt.Sprint("M", i), Shift: shift(i / 4)}
		for seat, holder := range request.People[2*i : 2*i+2] {
			needs := holder.Qualifications[:1+rng.IntN(len(holder.Qualifications))]
			crew.Seats = append(crew.Seats, relief.Seat{Needs: needs, Holder: holder.ID})
			world.set(holder.ID, crew.Shift, hourOf{isOnDuty: true, seat: relief.Place{Crew: crew.ID, Seat: seat}})
		}
		request.Crews = append(request.Crews, crew)
	}
	for i := 16; i < 21; i++ {
		request.People[i].SpareShifts = []relief.Period{shift(i % 2)}
		world.set(request.People[i].ID, request.People[i].SpareShifts[0], hourOf{isOnDuty: true})
	}
	return request, world
}

// addMeetingShifts allows extension, and adds three crews whose shifts can meet the others' vacancies.
func addMeetingShifts(rng *rand.Rand, request *relief.Request, world truth) {
	request.Agreement.MaxExtendedDuty = maxDuty * time.Hour
	shifts := []relief.Period{hours(0, 4), hours(0, 7), hours(19, 23), hours(19, 31), hours(23, 28)}
	for i := range 3 {
		crew := relief.Crew{ID: fmt.Sprint("N", i), Shift: shifts[rng.IntN(len(shifts))]}
		for seat := range 2 {
			id := fmt.Sprint(crew.ID, "/", seat)
			request.People = append(request.People, request.People[rng.IntN(16)])
			request.People[len(request.People)-1].ID = id
			crew.Seats = append(crew.Seats, relief.Seat{Needs: []string{"EMT"}, Holder: id})
			world[id] = new([72]hourOf)
			world.set(id, crew.Shift, hourOf{isOnDuty: true, seat: relief.Place{Crew: crew.ID, Seat: seat}})
		}
		request.Crews = append(request.Crews, crew)
	}
}

// drawVacancy returns any seat, for all or part of its shift.
func (r *run) drawVacancy() (relief.Place, relief.Period) {
	crew := r.request.Crews[r.rng.IntN(len(r.request.Crews))]
	period := crew.Shift
	if all := hoursIn(period); len(all) > 10 && r.rng.IntN(2) == 0 {
		period = hours(all[0]+5*r.rng.IntN(2), all[len(all)-1]+1-5*r.rng.IntN(2))
	}
	return relief.Place{Crew: crew.ID, Seat: r.rng.IntN(2)}, period
}

// drawShortVacancy returns any hours of any seat on the first day, so that few vacancies overlap.
func (r *run) drawShortVacancy() (relief.Place, relief.Period) {
	seat, period := r.drawVacancy()
	all := hoursIn(r.crew(seat.Crew).Shift)
	if all[0] >= 24 {
		return r.drawShortVacancy()
	}
	if r.rng.IntN(4) > 0 {
		start := []int{all[0], all[r.rng.IntN(len(all))]}[r.rng.IntN(2)]
		period = hours(start, min(start+1+r.rng.IntN(5), all[len(all)-1]+1))
	}
	return seat, period
}
