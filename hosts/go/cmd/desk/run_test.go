package main

// This test takes runs of vacancies through the desk. draw_test.go draws them, truth_test.go follows
// what everyone really does, and judge_test.go holds each list to that.

import (
	"errors"
	"fmt"
	"math/rand/v2"
	"slices"
	"strings"
	"testing"

	"relief"
)

// run is one district's vacancies, as the desk records them and as they really are.
type run struct {
	day
	kind  kind
	rng   *rand.Rand
	world truth
	due   rota
	spare map[string][]relief.Period // Each person's spare shifts, as they were rostered.
	moved map[string][]relief.Period // The shifts that each has been moved from for only a part.
	seen  map[any]int                // How often each kind of event has come up, in all of the runs.
}

func newRun(t *testing.T, rng *rand.Rand, kind kind, seen map[any]int) *run {
	request, world := kind.drawDistrict(rng)
	r := &run{
		day: day{T: t, request: request}, kind: kind, rng: rng, world: world, due: rotaOf(request), seen: seen,
		spare: map[string][]relief.Period{}, moved: map[string][]relief.Period{},
	}
	for _, person := range request.People {
		r.spare[person.ID] = slices.Clone(person.SpareShifts)
	}
	return r
}

// vacate checks a vacancy's list against the truth, and has the desk work down it.
func (r *run) vacate(seat relief.Place, period relief.Period) {
	r.setVacancy(seat, period)
	due := r.due.during(seat, period)
	if len(due) > 1 {
		if err := r.answer("y y y"); !errors.Is(err, relief.ErrBadRequest) {
			r.Fatalf("%v are due in the seat, and the desk gave %v", due, err)
		}
		r.seen["refused"]++
		return
	}

	sick := due[0]
	r.world.set(sick, period, hourOf{isSick: true})
	if sick != r.crew(seat.Crew).Seats[seat.Seat].Holder {
		r.seen["cover is sick"]++
	}

	order := orderFor(r.T, r.request)
	r.judgeCalls(order.Calls)
	r.judgeSkips(order.Skipped, sick)

	if calls := order.Calls; len(calls) == 0 || r.rng.IntN(6) == 0 {
		r.leaveUncovered()
	} else if r.kind.takesLastCall {
		r.cover(calls, len(calls)-1)
	} else {
		r.cover(calls, r.rng.IntN(min(len(calls), 4)))
	}
}

// leaveUncovered has everyone say no, unless the answers stop first.
func (r *run) leaveUncovered() {
	noes := []int{0, 1, len(r.request.People)}[r.rng.IntN(3)]
	if err := r.answer(strings.Repeat("n ", noes)); err == nil {
		r.seen["nobody left"]++
	} else if strings.Contains(err.Error(), "no answer") {
		r.seen["no answer"]++
	} else {
		r.Fatal(err)
	}
}

// cover has everyone in one call say yes, as those who come before it can't be reached.
func (r *run) cover(calls []relief.Call, at int) {
	for _, earlier := range calls[:at] {
		r.request.Vacancy.Declined = append(r.request.Vacancy.Declined, earlier.Person)
	}
	call := calls[at]
	if err := r.answer(strings.Repeat("y ", len(call.Steps))); err != nil {
		r.Fatal(err)
	}
	r.carryOut(call)
	r.seen[call.Way]++
}

func TestNoCallDoesHarmInARunOfVacancies(t *testing.T) {
	rng, seen := rand.New(rand.NewPCG(3, 4)), map[any]int{}
	var reached string
	defer func() { t.Log("reached", reached, "with", seen) }()
	for _, kind := range kinds {
		for district := range kind.districts {
			reached = fmt.Sprintf("district %d of %q", district, kind.name)
			r := newRun(t, rng, kind, seen)
			for range kind.vacancies {
				r.vacate(kind.drawVacancy(r))
			}
		}
	}
	for _, event := range []any{
		relief.Spare, relief.Moves, relief.Extension, relief.Overtime, relief.MovesWithOvertime,
		"lengthened", "nobody left", "no answer", "refused", "cover is sick", "again as spare", "again as extension",
	} {
		if seen[event] < 100 {
			t.Errorf("the runs seldom reach %v", event)
		}
	}
}
