package relief

import (
	"fmt"
	"testing"
	"time"
)

// largeService has a week of day shifts for some crews, and five people for each of those. Every
// crew has a paramedic in an EMT's seat and a spare EMT, so every spare could backfill every crew.
func largeService(crews int) Request {
	request := sickCall()
	for crew := range crews {
		id := func(role string) string { return fmt.Sprint(role, crew) }
		station := fmt.Sprint("Station ", crew/4)
		for days := time.Duration(-3); days <= 3; days++ {
			request.Crews = append(request.Crews, Crew{
				fmt.Sprint("Crew ", crew, "/", int(days)), station, hours(days*24+7, days*24+19),
				[]Seat{{paramedic, id("lead"), nil}, {emt, id("mate"), nil}},
			})
		}
		for _, role := range []string{"lead", "mate", "spare", "off", "also off"} {
			person := Person{ID: id(role), HomeStation: station, SeniorSince: midnight, Qualifications: paramedic}
			if role == "spare" {
				person.Qualifications, person.SpareShifts = emt, []Period{day}
			}
			for week := range time.Duration(crew % 40) {
				person.OvertimeOffers = append(person.OvertimeOffers, hours(-200-week*168, -188-week*168))
			}
			request.People = append(request.People, person)
		}
	}
	return request
}

// offDutyBackfills adds crews that could each lend a paramedic, and no spares. For each, three EMTs are
// off duty, with 30 offers each, and could backfill any crew. Each EMT ranks ahead of all before them.
func offDutyBackfills(crews int) Request {
	request := sickCall()
	request.People[2].SpareShifts = nil
	for crew := range crews {
		id := func(role any) string { return fmt.Sprint(role, "/", crew) }
		station := fmt.Sprint("Station ", crew/4)
		request.Crews = append(request.Crews, Crew{
			id("Crew"), station, hours(7, 19+time.Duration(crew%3)),
			[]Seat{{paramedic, id("lead"), nil}, {emt, id("mate"), nil}},
		})
		for _, role := range []string{"lead", "mate"} {
			request.People = append(request.People, Person{ID: id(role), SeniorSince: midnight, Qualifications: paramedic})
		}
		for off := range 3 {
			since := midnight.Add(-time.Duration(len(request.People)) * time.Hour)
			person := Person{ID: id(off), HomeStation: station, SeniorSince: since, Qualifications: emt}
			for week := range time.Duration(30) {
				person.OvertimeOffers = append(person.OvertimeOffers, hours(-200-week*168, -188-week*168))
			}
			for days := time.Duration(1); days <= 3; days++ {
				person.OtherWork = append(person.OtherWork, hours(7-days*24, 19-days*24), hours(9+days*24, 21+days*24))
			}
			request.People = append(request.People, person)
		}
	}
	return request
}

// expectQuick expects an order within two seconds, and compares how many calls go by each way.
func expectQuick(t *testing.T, request Request, want map[Way]int) {
	t.Helper()
	start := time.Now()
	order := mustOrder(t, request)
	took := time.Since(start)
	t.Log("took", took)
	if took >= 2*time.Second {
		t.Error("that should take under two seconds")
	}

	counts := map[Way]int{}
	for _, call := range order.Calls {
		counts[call.Way]++
	}
	expect(t, counts, want)
	expect(t, len(order.Calls)+len(order.Skipped), len(request.People))
}

func TestSixThousandPeopleWhoCouldBackfillOnOvertime(t *testing.T) {
	const crews = 2000
	expectQuick(t, offDutyBackfills(crews), map[Way]int{Spare: 1, Overtime: 5, MovesWithOvertime: 1 + crews})
}

func TestSixThousandPeopleWhoWouldGetTheMinimumCallOut(t *testing.T) {
	const crews = 2000
	request := offDutyBackfills(crews)
	request.Vacancy.Period = hours(17, 19)
	request.Vacancy.Declined = append(request.Vacancy.Declined, "Eve") // She has no work coming.
	request.Agreement.MinCallOut = 4 * time.Hour
	expectQuick(t, request, map[Way]int{Spare: 1, Overtime: 6, MovesWithOvertime: 1 + crews})

	// Now the call-out would end too near their next work.
	request.Agreement.MinCallOut = 6 * time.Hour
	expectQuick(t, request, map[Way]int{Spare: 1, Overtime: 6})
}

// spareBackfills makes those EMTs spare for a shift, and allows extension.
func spareBackfills(crews int, shift Period) Request {
	request := offDutyBackfills(crews)
	request.Agreement.MaxExtendedDuty = 16 * time.Hour
	for i, person := range request.People {
		if len(person.OvertimeOffers) == 30 {
			request.People[i].SpareShifts = []Period{shift}
		}
	}
	return request
}

func TestSixThousandSparesWhoWouldNeedExtending(t *testing.T) {
	const crews = 2000
	for _, shift := range []Period{hours(6, 18), hours(9, 17)} {
		request := spareBackfills(crews, shift)
		expectQuick(t, request, map[Way]int{Spare: 1, Extension: 2 + crews, Overtime: 5})

		// Now their shifts span the vacancy, and only fall short of the lending crews'.
		request.Vacancy.Period = hours(9, 12)
		expectQuick(t, request, map[Way]int{Spare: 2, Extension: 1 + crews, Overtime: 6})
	}
}

// Every spare has agreed to cover the last hour of a shift, so none can backfill a crew that's left.
func TestThreeThousandSparesWhoHaveAgreedToCover(t *testing.T) {
	const crews = 1000
	request := spareBackfills(crews, hours(7, 21))
	evening := Crew{ID: "Evening", Shift: hours(18, 19)}
	for i, person := range request.People {
		if len(person.OvertimeOffers) == 30 {
			request.People[i].UnbrokenDuties = person.SpareShifts
			evening.Seats = append(evening.Seats, Seat{Covers: []Cover{{person.ID, evening.Shift}}})
		}
	}
	request.Crews = append(request.Crews, evening)
	request.Vacancy.Period = hours(9, 12)
	request.Vacancy.Declined = append(request.Vacancy.Declined, "Eve")
	expectQuick(t, request, map[Way]int{Spare: 2, Overtime: 6})
}

func TestTenThousandPeople(t *testing.T) {
	const crews = 2000
	expectQuick(t, largeService(crews), map[Way]int{Spare: 1, Moves: 1 + crews, Overtime: 5 + 2*crews})
}
