package main

import (
	"cmp"
	"errors"
	"fmt"
	"math/rand/v2"
	"slices"
	"strings"
	"testing"
	"time"

	"relief"
)

const minRest = 11   // In hours, as in the sample.
const maxDuty = 18   // In hours, where extension is allowed.
const minCallOut = 8 // In hours, where there's a minimum.

// hourOf is what one person really does in one hour.
type hourOf struct {
	isOnDuty, isSick bool
	seat             relief.Place
}

// truth follows everyone hour by hour, apart from the request that the desk keeps.
type truth map[string]*[72]hourOf

func hoursIn(period relief.Period) (all []int) {
	midnight := hours(0, 0).Start
	for hour := period.Start.Sub(midnight).Hours(); hour < period.End.Sub(midnight).Hours(); hour++ {
		all = append(all, int(hour))
	}
	return all
}

func overlaps(a, b relief.Period) bool {
	return a.Start.Before(b.End) && b.Start.Before(a.End)
}

func (world truth) set(id string, period relief.Period, to hourOf) {
	for _, hour := range hoursIn(period) {
		world[id][hour] = to
	}
}

// sitter returns who is in a seat for all of a period, or "".
func (world truth) sitter(seat relief.Place, period relief.Period) string {
	for id, day := range world {
		isThere := true
		for _, hour := range hoursIn(period) {
			isThere = isThere && day[hour].seat == seat
		}
		if isThere {
			return id
		}
	}
	return ""
}

// extensionHarm says what would really go wrong if a step ran on from the person's own duty.
func (world truth) extensionHarm(step relief.Step) string {
	day, needed := world[step.Person], hoursIn(step.Period)
	var extra, listed []int
	for _, hour := range needed {
		if day[hour].isSick || day[hour].seat != (relief.Place{}) {
			return step.Person + " is sick, or is in another seat"
		}
		if !day[hour].isOnDuty {
			extra = append(extra, hour)
		}
	}
	for _, period := range step.Overtime {
		listed = append(listed, hoursIn(period)...)
	}
	if !slices.Equal(extra, listed) {
		return step.Person + " would be charged with the wrong hours"
	}

	first, last := needed[0], needed[len(needed)-1]
	for first > 0 && day[first-1].isOnDuty {
		first--
	}
	for day[last+1].isOnDuty {
		last++
	}
	if last-first+1 > maxDuty {
		return step.Person + " would be on duty for too long"
	}
	for hour, then := range day {
		if gap := max(first-hour, hour-last); then.isOnDuty && 0 < gap && gap <= minRest {
			return step.Person + " wouldn't be rested"
		}
	}
	return ""
}

// callOut is how long someone who is called in for a step really stays.
func callOut(step relief.Step, agreement relief.Agreement) relief.Period {
	length := max(step.Period.End.Sub(step.Period.Start), agreement.MinCallOut)
	return relief.Period{Start: step.Period.Start, End: step.Period.Start.Add(length)}
}

// harm says what would really go wrong if a call were carried out, or returns "".
func (world truth) harm(call relief.Call, agreement relief.Agreement) string {
	for i, step := range call.Steps {
		if call.Way == relief.Extension && i == 0 {
			if harm := world.extensionHarm(step); harm != "" {
				return harm
			}
			continue
		}
		var from relief.Place
		if step.From != nil {
			from = *step.From
		}
		isOvertime := call.Way == relief.Overtime || (call.Way == relief.MovesWithOvertime && i == 0)
		worked := step.Period
		if isOvertime {
			worked = callOut(step, agreement)
			if !slices.Equal(step.Overtime, []relief.Period{worked}) {
				return step.Person + " would be charged with the wrong hours"
			}
		}
		for _, hour := range hoursIn(worked) {
			if world[step.Person][hour] != (hourOf{isOnDuty: !isOvertime, seat: from}) {
				return step.Person + " is sick, or isn't where the call says"
			}
			for other, then := range world[step.Person] {
				if isOvertime && then.isOnDuty && max(hour-other, other-hour) <= minRest {
					return step.Person + " wouldn't be rested"
				}
			}
		}
		partner := relief.Place{Crew: from.Crew, Seat: 1 - from.Seat}
		isLent := step.From != nil && from.Crew != call.Steps[len(call.Steps)-1].To.Crew
		if isLent && world.sitter(partner, call.Steps[i-1].Period) == "" {
			return from.Crew + " would be left short"
		}
	}
	return ""
}

// drawDays has four crews of two on each of two days, and six people who are spare or off duty.
func drawDays(rng *rand.Rand) (relief.Request, truth) {
	request, world := relief.Request{Agreement: sickCall().Agreement}, truth{}
	skills := []string{"EMT", "paramedic"}
	for i := range 22 {
		id := fmt.Sprint("P", i)
		world[id] = new([72]hourOf)
		request.People = append(request.People, relief.Person{
			ID: id, SeniorSince: hours(-rng.IntN(99), 0).Start, Qualifications: skills[:1+rng.IntN(2)],
		})
	}
	shift := func(day int) relief.Period {
		return hours(24*day+[]int{7, 7, 7, 4}[rng.IntN(4)], 24*day+[]int{19, 19, 19, 23}[rng.IntN(4)])
	}
	for i := range 8 {
		crew := relief.Crew{ID: fmt.Sprint("M", i), Shift: shift(i / 4)}
		for seat, holder := range request.People[2*i : 2*i+2] {
			needs := holder.Qualifications[:1+rng.IntN(len(holder.Qualifications))]
			crew.Seats = append(crew.Seats, relief.Seat{Needs: needs, Holder: holder.ID})
			world.set(holder.ID, crew.Shift, hourOf{isOnDuty: true, seat: relief.Place{Crew: crew.ID, Seat: seat}})
		}
		request.Crews = append(request.Crews, crew)
	}
	for i := 16; i < 21; i++ {
		request.People[i].SpareShifts = []relief.Period{shift(i % 2)}
		world.set(request.People[i].ID, request.People[i].SpareShifts[0], hourOf{isOnDuty: true})
	}
	return request, world
}

// stagger allows extension, and adds three crews whose shifts can meet the others' vacancies.
func stagger(rng *rand.Rand, request *relief.Request, world truth) {
	request.Agreement.MaxExtendedDuty = maxDuty * time.Hour
	shifts := []relief.Period{hours(0, 4), hours(0, 7), hours(19, 23), hours(19, 31), hours(23, 28)}
	for i := range 3 {
		crew := relief.Crew{ID: fmt.Sprint("N", i), Shift: shifts[rng.IntN(len(shifts))]}
		for seat := range 2 {
			id := fmt.Sprint(crew.ID, "/", seat)
			request.People = append(request.People, request.People[rng.IntN(16)])
			request.People[len(request.People)-1].ID = id
			crew.Seats = append(crew.Seats, relief.Seat{Needs: []string{"EMT"}, Holder: id})
			world[id] = new([72]hourOf)
			world.set(id, crew.Shift, hourOf{isOnDuty: true, seat: relief.Place{Crew: crew.ID, Seat: seat}})
		}
		request.Crews = append(request.Crews, crew)
	}
}

// rota says who is due in each seat in each hour, whether or not they're sick.
type rota map[relief.Place]*[72]string

func rotaOf(request relief.Request) rota {
	due := rota{}
	for _, crew := range request.Crews {
		for at, seat := range crew.Seats {
			place := relief.Place{Crew: crew.ID, Seat: at}
			due[place] = new([72]string)
			due.set(place, crew.Shift, seat.Holder)
		}
	}
	return due
}

func (due rota) set(seat relief.Place, period relief.Period, id string) {
	for _, hour := range hoursIn(period) {
		due[seat][hour] = id
	}
}

// during returns who is due in a seat in a period, in the order that it changes hands.
func (due rota) during(seat relief.Place, period relief.Period) []string {
	all := hoursIn(period)
	return slices.Compact(slices.Clone(due[seat][all[0] : all[len(all)-1]+1]))
}

// run is one district's vacancies, as the desk records them and as they really are.
type run struct {
	day
	rng   *rand.Rand
	world truth
	due   rota
	spare map[string][]relief.Period // Each person's spare shifts, as they were rostered.
	moved map[string][]relief.Period // The shifts that each has been moved from for only a part.
	seen  map[any]int                // How often each kind of event has come up, in all of the runs.
}

func newRun(t *testing.T, rng *rand.Rand, request relief.Request, world truth, seen map[any]int) *run {
	r := &run{
		day: day{t, request}, rng: rng, world: world, due: rotaOf(request), seen: seen,
		spare: map[string][]relief.Period{}, moved: map[string][]relief.Period{},
	}
	for _, person := range request.People {
		r.spare[person.ID] = slices.Clone(person.SpareShifts)
	}
	return r
}

// drawVacancy returns any seat, for all or part of its shift.
func (r *run) drawVacancy() (relief.Place, relief.Period) {
	crew := r.request.Crews[r.rng.IntN(len(r.request.Crews))]
	period := crew.Shift
	if all := hoursIn(period); len(all) > 10 && r.rng.IntN(2) == 0 {
		period = hours(all[0]+5*r.rng.IntN(2), all[len(all)-1]+1-5*r.rng.IntN(2))
	}
	return relief.Place{Crew: crew.ID, Seat: r.rng.IntN(2)}, period
}

// drawShortVacancy returns any hours of any seat on the first day, so that few vacancies overlap.
func (r *run) drawShortVacancy() (relief.Place, relief.Period) {
	seat, period := r.drawVacancy()
	all := hoursIn(crewOf(&r.request, seat.Crew).Shift)
	if all[0] >= 24 {
		return r.drawShortVacancy()
	}
	if r.rng.IntN(4) > 0 {
		start := []int{all[0], all[r.rng.IntN(len(all))]}[r.rng.IntN(2)]
		period = hours(start, min(start+1+r.rng.IntN(5), all[len(all)-1]+1))
	}
	return seat, period
}

// vacate checks a vacancy's list against the truth, and has the desk work down it.
func (r *run) vacate(seat relief.Place, period relief.Period, takesLastCall bool) {
	r.setVacancy(seat, period)
	due := r.due.during(seat, period)
	if len(due) > 1 {
		if err := r.answer("y y y"); !errors.Is(err, relief.ErrBadRequest) {
			r.Fatalf("%v are due in the seat, and the desk gave %v", due, err)
		}
		r.seen["refused"]++
		return
	}

	sick, order := due[0], orderFor(r.T, r.request)
	absent := slices.DeleteFunc(slices.Clone(order.Skipped), func(skip relief.Skip) bool {
		return skip.Reason != relief.Absent
	})
	if len(absent) != 1 || absent[0].Person != sick {
		r.Fatalf("%s is due in the seat, and the list says %v", sick, absent)
	}
	if sick != crewOf(&r.request, seat.Crew).Seats[seat.Seat].Holder {
		r.seen["cover is sick"]++
	}

	r.world.set(sick, period, hourOf{isSick: true})
	calls := order.Calls
	for _, call := range calls {
		if harm := cmp.Or(r.world.harm(call, r.request.Agreement), r.seatHarm(call)); harm != "" {
			r.Fatalf("%s: %s", harm, call.Explanation)
		}
	}

	for _, person := range r.request.People {
		if way := r.wayOwed(person); way != "" {
			if !slices.ContainsFunc(calls, func(c relief.Call) bool { return c.Person == person.ID && c.Way == way }) {
				r.Fatalf("%s should be called, as %s", person.ID, way)
			}
			if r.hasSatAsSpare(person.ID) {
				r.seen["again as "+string(way)]++
			}
		}
	}

	if at := slices.IndexFunc(order.Skipped, r.isFalselyUnrested); at >= 0 {
		r.Fatalf("it's one duty, but: %s", order.Skipped[at].Explanation)
	}

	if len(calls) == 0 || r.rng.IntN(6) == 0 {
		r.leaveUncovered()
	} else if takesLastCall {
		r.cover(calls, len(calls)-1)
	} else {
		r.cover(calls, r.rng.IntN(min(len(calls), 4)))
	}
}

// seatHarm says if a call would really put two people in one seat, or move someone who'll be away.
func (r *run) seatHarm(call relief.Call) string {
	for i, step := range call.Steps {
		leaver := ""
		if i+1 < len(call.Steps) {
			leaver = call.Steps[i+1].Person
		}
		for _, hour := range hoursIn(step.Period) {
			if due := r.due[step.To][hour]; due != leaver && !r.world[due][hour].isSick {
				return step.Person + " would share a seat with " + due
			}
			if leaver != "" && r.world[leaver][hour].seat != step.To {
				return leaver + " will be away from the seat that they'd leave"
			}
		}
	}
	return ""
}

// wayOwed returns a way in which a person really could take the vacant seat, if they must be called.
func (r *run) wayOwed(person relief.Person) relief.Way {
	vacancy, id := r.request.Vacancy, person.ID
	for _, need := range crewOf(&r.request, vacancy.Crew).Seats[vacancy.Seat].Needs {
		if !slices.Contains(person.Qualifications, need) {
			return ""
		}
	}

	isSpare := slices.ContainsFunc(r.spare[id], func(shift relief.Period) bool { return contains(shift, vacancy.Period) })
	isSetAside := slices.ContainsFunc(r.moved[id], func(shift relief.Period) bool { return overlaps(shift, vacancy.Period) })
	isBusy := slices.ContainsFunc(hoursIn(vacancy.Period), func(hour int) bool {
		return r.world[id][hour] != hourOf{isOnDuty: true}
	})
	if isSpare && !isSetAside && !isBusy {
		return relief.Spare
	}
	if r.couldBeExtended(id) {
		return relief.Extension
	}
	return ""
}

// couldBeExtended tests whether someone who is well has a spare shift, or a seat that they hold, at
// the end of their duty that meets the vacancy, and would really come to no harm by staying for it.
func (r *run) couldBeExtended(id string) bool {
	day, period := r.world[id], r.request.Vacancy.Period
	step := relief.Step{Person: id, Period: period, Overtime: []relief.Period{period}}
	if r.request.Agreement.MaxExtendedDuty == 0 || len(r.moved[id]) > 0 ||
		slices.ContainsFunc(day[:], func(then hourOf) bool { return then.isSick }) {
		return false
	}

	needed := hoursIn(period)
	return slices.ContainsFunc([]int{needed[0] - 1, needed[len(needed)-1] + 1}, func(hour int) bool {
		if hour < 0 || !day[hour].isOnDuty {
			return false
		}
		seat := day[hour].seat
		isHolder := seat.Crew != "" && crewOf(&r.request, seat.Crew).Seats[seat.Seat].Holder == id
		isSpare := slices.ContainsFunc(r.spare[id], func(shift relief.Period) bool { return contains(shift, hours(hour, hour+1)) })
		return (isHolder || isSpare) && r.world.extensionHarm(step) == ""
	})
}

// isFalselyUnrested tests whether someone who is really on duty for all of the vacancy is told that
// they lack rest. Everyone in a run starts out rested, and stays so.
func (r *run) isFalselyUnrested(skip relief.Skip) bool {
	isOffDuty := slices.ContainsFunc(hoursIn(r.request.Vacancy.Period), func(hour int) bool {
		return !r.world[skip.Person][hour].isOnDuty
	})
	return !isOffDuty && (skip.Reason == relief.RestBefore || skip.Reason == relief.RestAfter)
}

func (r *run) hasSatAsSpare(id string) bool {
	return slices.ContainsFunc(r.spare[id], func(shift relief.Period) bool {
		return slices.ContainsFunc(hoursIn(shift), func(hour int) bool { return r.world[id][hour].seat.Crew != "" })
	})
}

// leaveUncovered has everyone say no, unless the answers stop first.
func (r *run) leaveUncovered() {
	noes := []int{0, 1, len(r.request.People)}[r.rng.IntN(3)]
	if err := r.answer(strings.Repeat("n ", noes)); err == nil {
		r.seen["nobody left"]++
	} else if strings.Contains(err.Error(), "no answer") {
		r.seen["no answer"]++
	} else {
		r.Fatal(err)
	}
}

// cover has everyone in one call say yes, as those who come before it can't be reached.
func (r *run) cover(calls []relief.Call, at int) {
	for _, earlier := range calls[:at] {
		r.request.Vacancy.Declined = append(r.request.Vacancy.Declined, earlier.Person)
	}
	call := calls[at]
	if err := r.answer(strings.Repeat("y ", len(call.Steps))); err != nil {
		r.Fatal(err)
	}

	if first := call.Steps[0]; call.Way == relief.Overtime || call.Way == relief.MovesWithOvertime {
		stay := callOut(first, r.request.Agreement)
		r.world.set(first.Person, stay, hourOf{isOnDuty: true})
		if stay.End.After(first.Period.End) {
			r.seen["lengthened"]++
		}
	}
	isPartial := slices.ContainsFunc(call.Steps, func(step relief.Step) bool {
		return step.Period != crewOf(&r.request, step.To.Crew).Shift
	})
	for i, step := range call.Steps {
		if step.From != nil {
			r.world.set(step.Person, call.Steps[i-1].Period, hourOf{isOnDuty: true})
			if isPartial {
				r.moved[step.Person] = append(r.moved[step.Person], crewOf(&r.request, step.From.Crew).Shift)
			}
		}
		r.world.set(step.Person, step.Period, hourOf{isOnDuty: true, seat: step.To})
		r.due.set(step.To, step.Period, step.Person)
	}
	r.seen[call.Way]++
}

func TestNoCallDoesHarmInARunOfVacancies(t *testing.T) {
	rng, seen := rand.New(rand.NewPCG(3, 4)), map[any]int{}
	district := 0
	defer func() { t.Log("reached district", district, "with", seen) }()
	for ; district < 12000; district++ {
		request, world := drawDays(rng)
		if district >= 3000 {
			stagger(rng, &request, world)
		}
		if district >= 6000 {
			request.Agreement.MinCallOut = minCallOut * time.Hour
		}
		r := newRun(t, rng, request, world, seen)
		count, draw := 6, r.drawVacancy
		if district >= 9000 {
			count, draw = 10, r.drawShortVacancy
		}
		for range count {
			// Moves with overtime come last, so they're seldom reached otherwise.
			seat, period := draw()
			r.vacate(seat, period, district >= 2000 && district < 3000)
		}
	}
	for _, kind := range []any{
		relief.Spare, relief.Moves, relief.Extension, relief.Overtime, relief.MovesWithOvertime,
		"lengthened", "nobody left", "no answer", "refused", "cover is sick", "again as spare", "again as extension",
	} {
		if seen[kind] < 100 {
			t.Errorf("the runs seldom reach %v", kind)
		}
	}
}
