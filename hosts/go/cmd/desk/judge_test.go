package main

// This file judges each list in a run against the truth.

import (
	"cmp"
	"slices"

	"relief"
)

// judgeCalls expects no call to do harm, and everyone who is owed a call to have it.
func (r *run) judgeCalls(calls []relief.Call) {
	for _, call := range calls {
		if harm := cmp.Or(r.world.harm(call, r.request.Agreement), r.seatHarm(call)); harm != "" {
			r.Fatalf("%s: %s", harm, call.Explanation)
		}
	}

	for _, person := range r.request.People {
		if way := r.wayOwed(person); way != "" {
			if !slices.ContainsFunc(calls, func(c relief.Call) bool { return c.Person == person.ID && c.Way == way }) {
				r.Fatalf("%s should be called, as %s", person.ID, way)
			}
			if r.hasSatAsSpare(person.ID) {
				r.seen["again as "+string(way)]++
			}
		}
	}
}

// judgeSkips expects just the sick person to be absent, and nobody's one duty to be taken for two.
func (r *run) judgeSkips(skipped []relief.Skip, sick string) {
	absent := slices.DeleteFunc(slices.Clone(skipped), func(skip relief.Skip) bool {
		return skip.Reason != relief.Absent
	})
	if len(absent) != 1 || absent[0].Person != sick {
		r.Fatalf("%s is due in the seat, and the list says %v", sick, absent)
	}

	if at := slices.IndexFunc(skipped, r.isFalselyUnrested); at >= 0 {
		r.Fatalf("it's one duty, but: %s", skipped[at].Explanation)
	}
}

// harm says what would really go wrong if a call were carried out, or returns "".
func (world truth) harm(call relief.Call, agreement relief.Agreement) string {
	for i, step := range call.Steps {
		if call.Way == relief.Extension && i == 0 {
			if harm := world.extensionHarm(step); harm != "" {
				return harm
			}
			continue
		}
		var from relief.Place
		if step.From != nil {
			from = *step.From
		}
		isOvertime := call.Way == relief.Overtime || (call.Way == relief.MovesWithOvertime && i == 0)
		worked := step.Period
		if isOvertime {
			worked = callOut(step, agreement)
			if !slices.Equal(step.Overtime, []relief.Period{worked}) {
				return step.Person + " would be charged with the wrong hours"
			}
		}
		for _, hour := range hoursIn(worked) {
			if world[step.Person][hour] != (hourOf{isOnDuty: !isOvertime, seat: from}) {
				return step.Person + " is sick, or isn't where the call says"
			}
			for other, then := range world[step.Person] {
				if isOvertime && then.isOnDuty && max(hour-other, other-hour) <= minRest {
					return step.Person + " wouldn't be rested"
				}
			}
		}
		partner := relief.Place{Crew: from.Crew, Seat: 1 - from.Seat}
		isLent := step.From != nil && from.Crew != call.Steps[len(call.Steps)-1].To.Crew
		if isLent && world.sitter(partner, call.Steps[i-1].Period) == "" {
			return from.Crew + " would be left short"
		}
	}
	return ""
}

// extensionHarm says what would really go wrong if a step ran on from the person's own duty.
func (world truth) extensionHarm(step relief.Step) string {
	day, needed := world[step.Person], hoursIn(step.Period)
	var extra, listed []int
	for _, hour := range needed {
		if day[hour].isSick || day[hour].seat != (relief.Place{}) {
			return step.Person + " is sick, or is in another seat"
		}
		if !day[hour].isOnDuty {
			extra = append(extra, hour)
		}
	}
	for _, period := range step.Overtime {
		listed = append(listed, hoursIn(period)...)
	}
	if !slices.Equal(extra, listed) {
		return step.Person + " would be charged with the wrong hours"
	}

	first, last := needed[0], needed[len(needed)-1]
	for first > 0 && day[first-1].isOnDuty {
		first--
	}
	for day[last+1].isOnDuty {
		last++
	}
	if last-first+1 > maxDuty {
		return step.Person + " would be on duty for too long"
	}
	for hour, then := range day {
		if gap := max(first-hour, hour-last); then.isOnDuty && 0 < gap && gap <= minRest {
			return step.Person + " wouldn't be rested"
		}
	}
	return ""
}

// seatHarm says if a call would really put two people in one seat, or move someone who'll be away.
func (r *run) seatHarm(call relief.Call) string {
	for i, step := range call.Steps {
		leaver := ""
		if i+1 < len(call.Steps) {
			leaver = call.Steps[i+1].Person
		}
		for _, hour := range hoursIn(step.Period) {
			if due := r.due[step.To][hour]; due != leaver && !r.world[due][hour].isSick {
				return step.Person + " would share a seat with " + due
			}
			if leaver != "" && r.world[leaver][hour].seat != step.To {
				return leaver + " will be away from the seat that they'd leave"
			}
		}
	}
	return ""
}

// wayOwed returns a way in which a person really could take the vacant seat, if they must be called.
func (r *run) wayOwed(person relief.Person) relief.Way {
	vacancy, id := r.request.Vacancy, person.ID
	for _, need := range r.crew(vacancy.Crew).Seats[vacancy.Seat].Needs {
		if !slices.Contains(person.Qualifications, need) {
			return ""
		}
	}

	isSpare := slices.ContainsFunc(r.spare[id], func(shift relief.Period) bool { return contains(shift, vacancy.Period) })
	isSetAside := slices.ContainsFunc(r.moved[id], func(shift relief.Period) bool { return overlaps(shift, vacancy.Period) })
	isBusy := slices.ContainsFunc(hoursIn(vacancy.Period), func(hour int) bool {
		return r.world[id][hour] != hourOf{isOnDuty: true}
	})
	if isSpare && !isSetAside && !isBusy {
		return relief.Spare
	}
	if r.couldBeExtended(id) {
		return relief.Extension
	}
	return ""
}

// couldBeExtended tests whether someone who is well has a spare shift, or a seat that they hold, at
// the end of their duty that meets the vacancy, and would really come to no harm by staying for it.
func (r *run) couldBeExtended(id string) bool {
	day, period := r.world[id], r.request.Vacancy.Period
	step := relief.Step{Person: id, Period: period, Overtime: []relief.Period{period}}
	if r.request.Agreement.MaxExtendedDuty == 0 || len(r.moved[id]) > 0 ||
		slices.ContainsFunc(day[:], func(then hourOf) bool { return then.isSick }) {
		return false
	}

	needed := hoursIn(period)
	return slices.ContainsFunc([]int{needed[0] - 1, needed[len(needed)-1] + 1}, func(hour int) bool {
		if hour < 0 || !day[hour].isOnDuty {
			return false
		}
		seat := day[hour].seat
		isHolder := seat.Crew != "" && r.crew(seat.Crew).Seats[seat.Seat].Holder == id
		isSpare := slices.ContainsFunc(r.spare[id], func(shift relief.Period) bool { return contains(shift, hours(hour, hour+1)) })
		return (isHolder || isSpare) && r.world.extensionHarm(step) == ""
	})
}

// isFalselyUnrested tests whether someone who is really on duty for all of the vacancy is told that
// they lack rest. Everyone in a run starts out rested, and stays so.
func (r *run) isFalselyUnrested(skip relief.Skip) bool {
	isOffDuty := slices.ContainsFunc(hoursIn(r.request.Vacancy.Period), func(hour int) bool {
		return !r.world[skip.Person][hour].isOnDuty
	})
	return !isOffDuty && (skip.Reason == relief.RestBefore || skip.Reason == relief.RestAfter)
}

func (r *run) hasSatAsSpare(id string) bool {
	return slices.ContainsFunc(r.spare[id], func(shift relief.Period) bool {
		return slices.ContainsFunc(hoursIn(shift), func(hour int) bool { return r.world[id][hour].seat.Crew != "" })
	})
}
