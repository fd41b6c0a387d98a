package main

// Every test sets up its morning as a day, and reads the desk's answers and records through that.

import (
	"bufio"
	"fmt"
	"slices"
	"strings"
	"testing"
	"time"

	"relief"
)

// hours counts from midnight on the day of the sample.
func hours(start, end int) relief.Period {
	at := func(hour int) time.Time { return time.Date(2027, 1, 7, hour, 0, 0, 0, time.UTC) }
	return relief.Period{Start: at(start), End: at(end)}
}

func orderFor(t *testing.T, request relief.Request) relief.Order {
	t.Helper()
	order, err := relief.CallOrder(request)
	if err != nil {
		t.Fatal(err)
	}
	return order
}

func hoursIn(period relief.Period) (all []int) {
	midnight := hours(0, 0).Start
	for hour := period.Start.Sub(midnight).Hours(); hour < period.End.Sub(midnight).Hours(); hour++ {
		all = append(all, int(hour))
	}
	return all
}

// day is a district, with all that the desk has recorded in it so far.
type day struct {
	*testing.T
	request relief.Request
	said    string // What the desk printed for the latest vacancy.
}

// sampleDay is the morning that the desk itself shows.
func sampleDay(t *testing.T) *day { return &day{T: t, request: sickCall()} }

// newDay has Medic 1, with Sam and Pat, and Sam's seat is vacant for the whole shift.
func newDay(t *testing.T) *day {
	d := &day{T: t, request: relief.Request{Agreement: relief.Agreement{
		MinRest: 11 * time.Hour, MaxMoves: 2, MaxExtendedDuty: 16 * time.Hour, MinCallOut: 4 * time.Hour,
	}}}
	d.addCrew("Medic 1", hours(7, 19), "Sam", "Pat")
	d.setVacancy(sams, hours(7, 19))
	return d
}

func (d *day) person(id string) *relief.Person { return personOf(&d.request, id) }
func (d *day) crew(id string) *relief.Crew     { return crewOf(&d.request, id) }

// hire adds someone who is junior to all who were hired before them.
func (d *day) hire(id string, qualifications ...string) {
	d.request.People = append(d.request.People, relief.Person{
		ID: id, SeniorSince: hours(len(d.request.People)-9000, 0).Start, Qualifications: qualifications,
	})
}

func (d *day) hireEMT(id string, spareShifts ...relief.Period) {
	d.hire(id, "EMT")
	d.person(id).SpareShifts = spareShifts
}

func (d *day) promote(id string) {
	d.person(id).Qualifications = []string{"EMT", "paramedic"}
}

func (d *day) hireParamedic(id string, spareShifts ...relief.Period) {
	d.hireEMT(id, spareShifts...)
	d.promote(id)
}

func (d *day) addCrew(id string, shift relief.Period, paramedic, emt string) {
	d.hireParamedic(paramedic)
	d.hireEMT(emt)
	d.request.Crews = append(d.request.Crews, relief.Crew{ID: id, Shift: shift, Seats: []relief.Seat{
		{Needs: []string{"paramedic"}, Holder: paramedic}, {Needs: []string{"EMT"}, Holder: emt},
	}})
}

// addCar adds a crew of one seat, and returns that seat. Its holder may be "".
func (d *day) addCar(id string, shift relief.Period, need, holder string) relief.Place {
	seats := []relief.Seat{{Needs: []string{need}, Holder: holder}}
	d.request.Crews = append(d.request.Crews, relief.Crew{ID: id, Shift: shift, Seats: seats})
	return relief.Place{Crew: id}
}

// withBen adds Medic 2, whose EMT's seat is held by a paramedic.
func (d *day) withBen() *day {
	d.addCrew("Medic 2", hours(7, 19), "Ann", "Ben")
	d.promote("Ben")
	return d
}

// The seats, by who holds them at the start of the day.
var (
	sams, pats = relief.Place{Crew: "Medic 1", Seat: 0}, relief.Place{Crew: "Medic 1", Seat: 1}
	anns, bens = relief.Place{Crew: "Medic 2", Seat: 0}, relief.Place{Crew: "Medic 2", Seat: 1}
	nias       = relief.Place{Crew: "Night 1", Seat: 0}
)

func (d *day) setVacancy(seat relief.Place, period relief.Period) {
	d.request.Vacancy = relief.Vacancy{Crew: seat.Crew, Seat: seat.Seat, Period: period}
}

// accept records that everyone in this person's call has said yes, without counting any offer.
func (d *day) accept(id string) {
	d.Helper()
	order := orderFor(d.T, d.request)
	at := slices.IndexFunc(order.Calls, func(call relief.Call) bool { return call.Person == id })
	recordAbsence(&d.request, order)
	recordCover(&d.request, order.Calls[at])
}

// answer takes the vacancy to the desk, and types the answers, which are separated by spaces.
func (d *day) answer(answers string) error {
	lines := bufio.NewScanner(strings.NewReader(strings.ReplaceAll(answers, " ", "\n")))
	var out strings.Builder
	err := findCover(&d.request, lines, &out)
	d.said = out.String()
	return err
}

func (d *day) tryDesk(seat relief.Place, period relief.Period, answers string) error {
	d.setVacancy(seat, period)
	return d.answer(answers)
}

func (d *day) desk(seat relief.Place, period relief.Period, answers string) {
	d.Helper()
	if err := d.tryDesk(seat, period, answers); err != nil {
		d.Fatal(err)
	}
}

// expectDesk types the answers, and compares all that the desk says from its first question on.
func (d *day) expectDesk(answers, want string) {
	d.Helper()
	if err := d.answer(answers); err != nil {
		d.Fatal(err)
	}
	if got := d.said[strings.Index(d.said, "Will "):]; got != want {
		d.Errorf("answers %q gave\n%s", answers, got)
	}
}

func shown(period relief.Period) string {
	all := hoursIn(period)
	return fmt.Sprintf("%d-%d", all[0], all[len(all)-1]+1)
}

// expectCalls sets the vacancy, and compares its calls, as in "extension: Pat>Night 1 19-21 +19-21".
// It records nothing.
func (d *day) expectCalls(seat relief.Place, period relief.Period, want ...string) {
	d.Helper()
	d.setVacancy(seat, period)
	var got []string
	for _, call := range orderFor(d.T, d.request).Calls {
		var steps []string
		for _, step := range call.Steps {
			text := fmt.Sprintf("%s>%s %s", step.Person, step.To.Crew, shown(step.Period))
			for _, overtime := range step.Overtime {
				text += " +" + shown(overtime)
			}
			steps = append(steps, text)
		}
		got = append(got, fmt.Sprintf("%s: %s", call.Way, strings.Join(steps, ", ")))
	}
	if !slices.Equal(got, want) {
		d.Errorf("the calls are %q, want %q", got, want)
	}
}

// expectOvertime is expectCalls, for a list that only offers these people the vacancy's own hours.
func (d *day) expectOvertime(seat relief.Place, period relief.Period, ids ...string) {
	d.Helper()
	var want []string
	for _, id := range ids {
		want = append(want, fmt.Sprintf("overtime: %s>%s %s +%s", id, seat.Crew, shown(period), shown(period)))
	}
	d.expectCalls(seat, period, want...)
}

// expectSkip compares why a person is passed over for the latest vacancy, and some of the words.
func (d *day) expectSkip(id string, want relief.Reason, words string) {
	d.Helper()
	order := orderFor(d.T, d.request)
	at := slices.IndexFunc(order.Skipped, func(skip relief.Skip) bool { return skip.Person == id })
	if at < 0 {
		d.Errorf("%s is called, want %s", id, want)
	} else if skip := order.Skipped[at]; skip.Reason != want || !strings.Contains(skip.Explanation, words) {
		d.Errorf("got %s (%s), want %s (%s)", skip.Reason, skip.Explanation, want, words)
	}
}

// expectTold compares the end of a person's explanation for the latest vacancy.
func (d *day) expectTold(id, ending string) {
	d.Helper()
	order, told := orderFor(d.T, d.request), map[string]string{}
	for _, call := range order.Calls {
		told[call.Person] = call.Explanation
	}
	for _, skip := range order.Skipped {
		told[skip.Person] = skip.Explanation
	}
	if !strings.HasSuffix(told[id], ending) {
		d.Errorf("%s is told %q, which should end %q", id, told[id], ending)
	}
}

func (d *day) expectLeave(id string, want ...relief.Period) {
	d.Helper()
	if got := d.person(id).Leave; !slices.Equal(got, want) {
		d.Errorf("%s has leave %v, want %v", id, got, want)
	}
}

// expectOffered compares the hours that people have been offered. Anyone left out must have none.
func (d *day) expectOffered(want map[string]float64) {
	d.Helper()
	for _, person := range d.request.People {
		got := 0.0
		for _, offer := range person.OvertimeOffers {
			got += offer.End.Sub(offer.Start).Hours()
		}
		if got != want[person.ID] {
			d.Errorf("%s has been offered %vh, want %vh", person.ID, got, want[person.ID])
		}
	}
}

func (d *day) expectHolder(seat relief.Place, want string) {
	d.Helper()
	if got := d.crew(seat.Crew).Seats[seat.Seat].Holder; got != want {
		d.Errorf("%s holds %v, want %s", got, seat, want)
	}
}
