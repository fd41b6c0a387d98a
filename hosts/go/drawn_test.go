package relief

import (
	"bytes"
	"encoding/json"
	"errors"
	"flag"
	"fmt"
	"math/rand/v2"
	"os"
	"os/exec"
	"slices"
	"testing"
	"time"
)

var reference = flag.String("reference", "", "the built testdata/reference.stet")

// drawer draws districts in which values seldom match by chance, so that copying the wrong one shows.
type drawer struct{ *rand.Rand }

func pick[T any](d drawer, choices ...T) T { return choices[d.IntN(len(choices))] }

// few returns up to three values, and goes on to each with a chance of one in odds.
func few[T any](d drawer, odds int, draw func() T) (out []T) {
	for len(out) < 3 && d.IntN(odds) == 0 {
		out = append(out, draw())
	}
	return out
}

var zones = []*time.Location{time.UTC, midnight.Location(), time.FixedZone("east", 5*3600+2700)}

// moment returns a microsecond between two hours, in any zone.
func (d drawer) moment(from, to time.Duration) time.Time {
	offset := from*time.Hour + time.Duration(d.Int64N(int64((to-from)*time.Hour)))
	return midnight.Add(offset.Truncate(time.Microsecond)).In(pick(d, zones...))
}

func (d drawer) shift() Period { return Period{d.moment(5, 8), d.moment(15, 19)} }

func (d drawer) period() Period {
	start := time.Duration(d.IntN(50) - 15)
	return Period{d.moment(start, start+1), d.moment(start+2, start+9)}
}

func (d drawer) district() (r Request) {
	skills := []string{"emt", "driver", "paramédic"}
	station := func() string { return pick(d, "North", "South", "") }
	group := func() string { return pick(d, "part-time", "nights") }
	for i := range 14 {
		skill := d.IntN(3)
		person := Person{
			ID: fmt.Sprint(pick(d, "Ann ", "Zoë ", "李\x00"), i), HomeStation: station(),
			SeniorSince: d.moment(-900_000, 0), Groups: few(d, 2, group),
			Qualifications: skills[skill:min(skill+pick(d, 2, 2, 3), 3)],
			OtherWork:      few(d, 7, d.period), Leave: few(d, 9, d.period), OvertimeOffers: few(d, 2, d.period),
		}
		if i >= 8 && d.IntN(3) > 0 {
			person.Qualifications = skills[:pick(d, 1, 1, 1, 3)]
			person.SpareShifts = append(few(d, 6, d.period), pick(d, d.shift(), d.shift(), d.shift(), d.period()))
		}
		person.UnbrokenDuties = few(d, 5, func() Period { return Period{d.moment(3, 6), d.moment(18, 21)} })
		r.People = append(r.People, person)
	}
	for seated := r.People[:8]; len(seated) > 0; {
		crew := Crew{ID: fmt.Sprint("M", len(seated)), Station: station(), Shift: d.shift()}
		for range min(1+d.IntN(3), len(seated)) {
			seat := Seat{seated[0].Qualifications[:pick(d, 1, 1, len(seated[0].Qualifications))], seated[0].ID, nil}
			if d.IntN(15) == 0 {
				seat.Holder = ""
			}
			crew.Seats, seated = append(crew.Seats, seat), seated[1:]
		}
		r.Crews = append(r.Crews, crew)
	}
	d.Shuffle(len(r.People), func(i, j int) { r.People[i], r.People[j] = r.People[j], r.People[i] })

	for _, crew := range r.Crews {
		crew.Seats[d.IntN(len(crew.Seats))].Covers = few(d, 6, func() Cover {
			return Cover{pick(d, r.People...).ID, Period{pick(d, crew.Shift.Start, d.moment(8, 12)), d.moment(13, 15)}}
		})
	}

	vacant := pick(d, r.Crews...)
	r.Vacancy = Vacancy{
		Crew: vacant.ID, Seat: d.IntN(len(vacant.Seats)), Period: Period{d.moment(8, 10), d.moment(12, 15)},
		Declined: few(d, 3, func() string { return pick(d, r.People...).ID }),
	}
	vacant.Seats[r.Vacancy.Seat].Needs = skills[2:]
	if d.IntN(4) == 0 {
		shift := pick(d, Period{d.moment(0, 8), r.Vacancy.Period.Start}, Period{r.Vacancy.Period.End, d.moment(15, 24)})
		r.Crews = append(r.Crews, Crew{ID: "Night", Shift: shift, Seats: []Seat{{Holder: pick(d, r.People...).ID}}})
	}
	r.Agreement = Agreement{
		MinRest: d.moment(1, 12).Sub(midnight), MaxMoves: d.IntN(4),
		Priorities:      few(d, 2, func() Priority { return pick(d, Priority{SameStation: true}, Priority{Group: group()}) }),
		MaxExtendedDuty: pick(d, 0, d.moment(6, 16).Sub(midnight)),
		MinCallOut:      pick(d, 0, d.moment(2, 12).Sub(midnight)),
	}
	return r
}

// spoilers has one for each problem that the library can report, of times that JSON can hold. Drawn
// covers make the vacant seat change hands without one.
var spoilers = []func(*Request){
	func(r *Request) { r.People[3].ID = r.People[1].ID },
	func(r *Request) { r.Crews[2].ID = r.Crews[1].ID },
	func(r *Request) { r.Vacancy.Declined = []string{"Nobody"} },
	func(r *Request) { r.Vacancy.Crew = "M0" },
	func(r *Request) { r.Vacancy.Seat -= 1 << 32 },
	func(r *Request) { r.People[2].Leave = []Period{hours(9, 8)} },
	func(r *Request) { r.Crews[1].Shift = hours(9, 9) },
	func(r *Request) { r.Crews[1].Seats[0].Covers = []Cover{{r.People[0].ID, hours(0, 24)}} },
	func(r *Request) { r.Vacancy.Period = hours(0, 24) },
	func(r *Request) { r.Agreement.MinRest = -r.Agreement.MinRest },
	func(r *Request) { r.Agreement.MaxMoves = -1 << 32 },
	func(r *Request) { r.Agreement.MaxExtendedDuty = -time.Hour },
	func(r *Request) { r.Agreement.MinCallOut = -time.Hour },
}

type answer struct {
	Order
	Problem string
}

func askReference(t *testing.T, requests []Request) (answers []answer) {
	t.Helper()
	input, err := json.Marshal(requests)
	if err != nil {
		t.Fatal(err)
	}
	command := exec.Command(*reference)
	command.Stdin, command.Stderr = bytes.NewReader(input), os.Stderr
	output, err := command.Output()
	if err != nil {
		t.Fatal(err)
	}
	if err := json.Unmarshal(output, &answers); err != nil || len(answers) != len(requests) {
		t.Fatalf("got %d answers, and %v", len(answers), err)
	}
	return answers
}

// inZone gives the reference's order the form that CallOrder's has.
func inZone(order Order, zone *time.Location) (out Order) {
	move := func(p *Period) { p.Start, p.End = p.Start.In(zone), p.End.In(zone) }
	for _, call := range order.Calls {
		for i, step := range call.Steps {
			move(&call.Steps[i].Period)
			call.Steps[i].Overtime = nil
			for _, period := range step.Overtime {
				move(&period)
				call.Steps[i].Overtime = append(call.Steps[i].Overtime, period)
			}
		}
		out.Calls = append(out.Calls, call)
	}
	for _, skip := range order.Skipped {
		if skip.Conflict != nil {
			move(skip.Conflict)
		}
		out.Skipped = append(out.Skipped, skip)
	}
	return out
}

func TestDrawnDistrictsAreCopiedExactly(t *testing.T) {
	if *reference == "" {
		t.Skip("needs -reference, which test/hosts.sh passes")
	}
	d := drawer{rand.New(rand.NewPCG(1, 2))}
	requests := make([]Request, 5000)
	for i := range requests {
		requests[i] = d.district()
		if i%25 == 0 {
			pick(d, spoilers...)(&requests[i])
		}
	}

	seen := map[any]int{}
	for i, want := range askReference(t, requests) {
		got, err := CallOrder(requests[i])
		if want.Problem != "" {
			expect(t, errors.Is(err, ErrBadRequest), true)
			expect(t, fmt.Sprint(err), "relief: bad request: "+want.Problem)
		} else {
			expect(t, err, nil)
		}
		expect(t, got, inZone(want.Order, requests[i].Vacancy.Period.Start.Location()))
		if t.Failed() {
			t.Fatalf("in district %d: %+v", i, requests[i])
		}
		for _, call := range got.Calls {
			seen[call.Way]++
			seen[len(call.Steps)]++
		}
		for _, skip := range got.Skipped {
			seen[skip.Reason]++
		}
	}

	rare := slices.DeleteFunc([]any{
		Spare, Moves, Extension, Overtime, MovesWithOvertime, 1, 2, 3, Absent, Declined, PartialShift,
		AlreadyWorking, RestBefore, RestAfter, OnLeave, TooLong, Unqualified, CrewShort, NoBackfill,
	}, func(kind any) bool { return seen[kind] >= 10 })
	if len(rare) > 0 {
		t.Errorf("the districts seldom reach %v: %v", rare, seen)
	}
}
