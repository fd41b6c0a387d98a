package main

import (
	"bufio"
	"slices"
	"strings"
	"testing"
	"time"

	"relief"
)

func TestTheDeskWorksDownTheList(t *testing.T) {
	const hours = " from 07:00 to 19:00? (y/n)\n"
	const eve, ben = "Will Eve work on Medic 2" + hours, "Will Ben work on Medic 1" + hours
	const ida, gus = "Will Ida work on Medic 1" + hours, "Will Gus work on Medic 1" + hours
	for _, test := range []struct {
		answers, ending string
		idasOffers      int
		holder          string
	}{
		{"y\ny\n", eve + ben + "Ben covers Medic 1.\n", 0, "Ben"},
		{"y\nn\nmaybe\ny\n", eve + ben + ida + ida + "Ida covers Medic 1.\n", 1, "Ida"},
		{"n\nn\nn\n", eve + ida + gus + "Nobody is left to call.\n", 1, "Sam"},
	} {
		request := sickCall()
		expectDesk(t, &request, test.answers, test.ending)
		if got := len(request.People[6].OvertimeOffers); got != test.idasOffers {
			t.Errorf("answers %q recorded %d offers to Ida", test.answers, got)
		}
		if got := request.Crews[0].Seats[0].Holder; got != test.holder {
			t.Errorf("answers %q left %s in the seat", test.answers, got)
		}
	}
}

// overtimeMorning has nobody who could cover but Ben, whom only Oli can free, on overtime.
func overtimeMorning() relief.Request {
	request := sickCall()
	request.People = append(request.People[:4], relief.Person{
		ID: "Oli", SeniorSince: hours(-9000, 0).Start, Qualifications: []string{"EMT"},
		OvertimeOffers: []relief.Period{hours(-65, -53)},
	})
	return request
}

// expectDesk types the answers, and compares all that the desk says from its first question on.
func expectDesk(t *testing.T, request *relief.Request, answers, want string) {
	t.Helper()
	var out strings.Builder
	if err := findCover(request, bufio.NewScanner(strings.NewReader(answers)), &out); err != nil {
		t.Fatal(err)
	}
	if got := out.String()[strings.Index(out.String(), "Will "):]; got != want {
		t.Errorf("answers %q gave\n%s", answers, got)
	}
}

// expectOffered compares the hours that people have been offered. Anyone left out must have none.
func expectOffered(t *testing.T, request relief.Request, want map[string]float64) {
	t.Helper()
	for _, person := range request.People {
		got := 0.0
		for _, offer := range person.OvertimeOffers {
			got += offer.End.Sub(offer.Start).Hours()
		}
		if got != want[person.ID] {
			t.Errorf("%s has been offered %vh, want %vh", person.ID, got, want[person.ID])
		}
	}
}

func TestOvertimeIsOnlyOfferedOnceTheMoveIsAgreed(t *testing.T) {
	const hours = " from 07:00 to 19:00? (y/n)\n"
	const ben, oli = "Will Ben work on Medic 1" + hours, "Will Oli work on Medic 2" + hours
	for _, test := range []struct {
		answers, ending string
		olisHours       float64
		holders         []string
	}{
		{"n\n", ben + "Nobody is left to call.\n", 12, []string{"Sam", "Ben"}},
		{"y\nn\n", ben + oli + "Nobody is left to call.\n", 24, []string{"Sam", "Ben"}},
		{"y\ny\n", ben + oli + "Ben covers Medic 1.\n", 24, []string{"Ben", "Oli"}},
	} {
		request := overtimeMorning()
		expectDesk(t, &request, test.answers, test.ending)
		expectOffered(t, request, map[string]float64{"Oli": test.olisHours})
		got := []string{request.Crews[0].Seats[0].Holder, request.Crews[1].Seats[1].Holder}
		if !slices.Equal(got, test.holders) {
			t.Errorf("answers %q left %v in the seats", test.answers, got)
		}
	}
}

func TestEveryMoverIsAskedBeforeTheLongerOvertimeIsOffered(t *testing.T) {
	request := overtimeMorning()
	request.People = append(request.People, relief.Person{
		ID: "Cal", SeniorSince: hours(-9000, 0).Start, Qualifications: []string{"EMT", "rescue"},
	})
	request.Crews[1].Seats[1].Needs = []string{"rescue"}
	request.Crews = append(request.Crews, relief.Crew{
		ID: "Medic 3", Shift: hours(7, 21), Seats: []relief.Seat{{Needs: []string{"EMT"}, Holder: "Cal"}},
	})
	expectDesk(t, &request, "y\ny\ny\n", "Will Cal work on Medic 2 from 07:00 to 19:00? (y/n)\n"+
		"Will Ben work on Medic 1 from 07:00 to 19:00? (y/n)\n"+
		"Will Oli work on Medic 3 from 07:00 to 21:00? (y/n)\nBen covers Medic 1.\n")
	expectOffered(t, request, map[string]float64{"Oli": 12 + 14})
}

// lateMorning has Medic 2 on until 21:00, so that Una or Vic would need extending to free Ben.
func lateMorning() relief.Request {
	request := sickCall()
	request.Agreement.MaxExtendedDuty = 16 * time.Hour
	request.Crews[1].Shift = hours(7, 21)
	hired, emt := hours(-9000, 0).Start, []string{"EMT"}
	request.People = append(request.People[:4], *personOf(&request, "Ida"),
		relief.Person{ID: "Oli", SeniorSince: hired, Qualifications: emt},
		relief.Person{
			ID: "Una", SeniorSince: hired, Qualifications: emt,
			SpareShifts: []relief.Period{hours(7, 19)}, OvertimeOffers: []relief.Period{hours(-65, -53)},
		},
		relief.Person{
			ID: "Vic", SeniorSince: hired, Qualifications: emt,
			SpareShifts: []relief.Period{hours(9, 21)}, OvertimeOffers: []relief.Period{hours(-72, -48)},
		})
	return request
}

func TestAnExtensionIsOfferedLastAndOnlyItsExtraHoursCount(t *testing.T) {
	const day, late = " on Medic 1 from 07:00 to 19:00? (y/n)\n", " on Medic 2 from 07:00 to 21:00? (y/n)\n"
	const ben, ida = "Will Ben work" + day, "Will Ida work" + day
	const una, vic = "Will Una work" + late, "Will Vic work" + late
	for _, test := range []struct {
		answers, ending string
		offered         map[string]float64
	}{
		{"n\ny\n", ben + ida + "Ida covers Medic 1.\n", map[string]float64{"Una": 12, "Vic": 24, "Ida": 12}},
		{"y\ny\n", ben + una + "Ben covers Medic 1.\n", map[string]float64{"Una": 14, "Vic": 24}},
		{"y\nn\ny\ny\n", ben + una + ben + vic + "Ben covers Medic 1.\n", map[string]float64{"Una": 14, "Vic": 26}},
	} {
		request := lateMorning()
		expectDesk(t, &request, test.answers, test.ending)
		expectOffered(t, request, test.offered)
	}
}

func TestBothEndsOfAnExtensionCount(t *testing.T) {
	request := lateMorning()
	personOf(&request, "Ida").SpareShifts = []relief.Period{hours(9, 16)}
	expectDesk(t, &request, "y\n", "Will Ida work on Medic 1 from 07:00 to 19:00? (y/n)\nIda covers Medic 1.\n")
	expectOffered(t, request, map[string]float64{"Una": 12, "Vic": 24, "Ida": 2 + 3})
}

// withSamLate has a minimum call-out of four hours, and Sam away from 07:00 to 09:00.
func withSamLate(request relief.Request) relief.Request {
	request.Agreement.MinCallOut = 4 * time.Hour
	request.Vacancy.Period = hours(7, 9)
	return request
}

func TestTheWholeCallOutIsAskedForAndCounted(t *testing.T) {
	const ida = "Will Ida work on Medic 1 from 07:00 to 11:00? (y/n)\n"
	for answer, ending := range map[string]string{"y\n": "Ida covers Medic 1.\n", "n\n": "Nobody is left to call.\n"} {
		request := withSamLate(sickCall())
		request.Agreement.MaxExtendedDuty = 16 * time.Hour
		request.Crews = request.Crews[:1]
		request.People = append(request.People[:2], *personOf(&request, "Ida"))
		expectDesk(t, &request, answer, ida+ending)
		expectOffered(t, request, map[string]float64{"Ida": 4})
	}
}

func TestABackfillIsAskedForTheirCallOutAndTheMoverJustForTheSeat(t *testing.T) {
	request := withSamLate(overtimeMorning())
	request.Crews[1].Shift = hours(0, 10)
	expectDesk(t, &request, "y\ny\n", "Will Ben work on Medic 1 from 07:00 to 09:00? (y/n)\n"+
		"Will Oli work on Medic 2 from 07:00 to 11:00? (y/n)\nBen covers Medic 1.\n")
	expectOffered(t, request, map[string]float64{"Oli": 12 + 4})
}

func TestSilenceIsNotARefusal(t *testing.T) {
	request := sickCall()
	err := findCover(&request, bufio.NewScanner(strings.NewReader("")), &strings.Builder{})
	if err == nil || len(request.Vacancy.Declined) > 0 {
		t.Errorf("got %v, with %v declined", err, request.Vacancy.Declined)
	}
}
