package main

// These tests check whom the desk asks, in what order and for which hours, and what it counts.

import (
	"testing"
	"time"

	"relief"
)

func TestTheDeskWorksDownTheList(t *testing.T) {
	const hours = " from 07:00 to 19:00? (y/n)\n"
	const eve, ben = "Will Eve work on Medic 2" + hours, "Will Ben work on Medic 1" + hours
	const ida, gus = "Will Ida work on Medic 1" + hours, "Will Gus work on Medic 1" + hours
	for _, test := range []struct {
		answers, ending string
		idasOffers      int
		holder          string
	}{
		{"y y", eve + ben + "Ben covers Medic 1.\n", 0, "Ben"},
		{"y n maybe y", eve + ben + ida + ida + "Ida covers Medic 1.\n", 1, "Ida"},
		{"n n n", eve + ida + gus + "Nobody is left to call.\n", 1, "Sam"},
	} {
		d := sampleDay(t)
		d.expectDesk(test.answers, test.ending)
		if got := len(d.person("Ida").OvertimeOffers); got != test.idasOffers {
			t.Errorf("answers %q recorded %d offers to Ida", test.answers, got)
		}
		d.expectHolder(sams, test.holder)
	}
}

// overtimeMorning has nobody who could cover but Ben, whom only Oli can free, on overtime. It allows
// no extension, and has no minimum call-out.
func overtimeMorning(t *testing.T) *day {
	d := newDay(t).withBen()
	d.request.Agreement.MaxExtendedDuty, d.request.Agreement.MinCallOut = 0, 0
	d.hireEMT("Oli")
	d.person("Oli").OvertimeOffers = []relief.Period{hours(-65, -53)}
	return d
}

func TestOvertimeIsOnlyOfferedOnceTheMoveIsAgreed(t *testing.T) {
	const hours = " from 07:00 to 19:00? (y/n)\n"
	const ben, oli = "Will Ben work on Medic 1" + hours, "Will Oli work on Medic 2" + hours
	for _, test := range []struct {
		answers, ending string
		olisHours       float64
		inSams, inBens  string
	}{
		{"n", ben + "Nobody is left to call.\n", 12, "Sam", "Ben"},
		{"y n", ben + oli + "Nobody is left to call.\n", 24, "Sam", "Ben"},
		{"y y", ben + oli + "Ben covers Medic 1.\n", 24, "Ben", "Oli"},
	} {
		d := overtimeMorning(t)
		d.expectDesk(test.answers, test.ending)
		d.expectOffered(map[string]float64{"Oli": test.olisHours})
		d.expectHolder(sams, test.inSams)
		d.expectHolder(bens, test.inBens)
	}
}

func TestEveryMoverIsAskedBeforeTheLongerOvertimeIsOffered(t *testing.T) {
	d := overtimeMorning(t)
	d.hire("Cal", "EMT", "rescue")
	d.crew("Medic 2").Seats[1].Needs = []string{"rescue"}
	d.addCar("Medic 3", hours(7, 21), "EMT", "Cal")
	d.expectDesk("y y y", "Will Cal work on Medic 2 from 07:00 to 19:00? (y/n)\n"+
		"Will Ben work on Medic 1 from 07:00 to 19:00? (y/n)\n"+
		"Will Oli work on Medic 3 from 07:00 to 21:00? (y/n)\nBen covers Medic 1.\n")
	d.expectOffered(map[string]float64{"Oli": 12 + 14})
}

// lateMorning has Medic 2 on until 21:00, so that Una or Vic would need extending to free Ben. Ida
// and Oli are off duty, and there's no minimum call-out.
func lateMorning(t *testing.T) *day {
	d := newDay(t).withBen()
	d.request.Agreement.MinCallOut = 0
	d.crew("Medic 2").Shift = hours(7, 21)
	d.hireParamedic("Ida")
	d.hireEMT("Oli")
	d.hireEMT("Una", hours(7, 19))
	d.hireEMT("Vic", hours(9, 21))
	d.person("Una").OvertimeOffers = []relief.Period{hours(-65, -53)}
	d.person("Vic").OvertimeOffers = []relief.Period{hours(-72, -48)}
	return d
}

func TestAnExtensionIsOfferedLastAndOnlyItsExtraHoursCount(t *testing.T) {
	const day, late = " on Medic 1 from 07:00 to 19:00? (y/n)\n", " on Medic 2 from 07:00 to 21:00? (y/n)\n"
	const ben, ida = "Will Ben work" + day, "Will Ida work" + day
	const una, vic = "Will Una work" + late, "Will Vic work" + late
	for _, test := range []struct {
		answers, ending string
		offered         map[string]float64
	}{
		{"n y", ben + ida + "Ida covers Medic 1.\n", map[string]float64{"Una": 12, "Vic": 24, "Ida": 12}},
		{"y y", ben + una + "Ben covers Medic 1.\n", map[string]float64{"Una": 14, "Vic": 24}},
		{"y n y y", ben + una + ben + vic + "Ben covers Medic 1.\n", map[string]float64{"Una": 14, "Vic": 26}},
	} {
		d := lateMorning(t)
		d.expectDesk(test.answers, test.ending)
		d.expectOffered(test.offered)
	}
}

func TestBothEndsOfAnExtensionCount(t *testing.T) {
	d := lateMorning(t)
	d.person("Ida").SpareShifts = []relief.Period{hours(9, 16)}
	d.expectDesk("y", "Will Ida work on Medic 1 from 07:00 to 19:00? (y/n)\nIda covers Medic 1.\n")
	d.expectOffered(map[string]float64{"Una": 12, "Vic": 24, "Ida": 2 + 3})
}

// withSamLate has a minimum call-out of four hours, and Sam away from 07:00 to 09:00.
func (d *day) withSamLate() *day {
	d.request.Agreement.MinCallOut = 4 * time.Hour
	d.setVacancy(sams, hours(7, 9))
	return d
}

func TestTheWholeCallOutIsAskedForAndCounted(t *testing.T) {
	const ida = "Will Ida work on Medic 1 from 07:00 to 11:00? (y/n)\n"
	for answer, ending := range map[string]string{"y": "Ida covers Medic 1.\n", "n": "Nobody is left to call.\n"} {
		d := newDay(t).withSamLate()
		d.hireParamedic("Ida")
		d.expectDesk(answer, ida+ending)
		d.expectOffered(map[string]float64{"Ida": 4})
	}
}

func TestABackfillIsAskedForTheirCallOutAndTheMoverJustForTheSeat(t *testing.T) {
	d := overtimeMorning(t).withSamLate()
	d.crew("Medic 2").Shift = hours(0, 10)
	d.expectDesk("y y", "Will Ben work on Medic 1 from 07:00 to 09:00? (y/n)\n"+
		"Will Oli work on Medic 2 from 07:00 to 11:00? (y/n)\nBen covers Medic 1.\n")
	d.expectOffered(map[string]float64{"Oli": 12 + 4})
}

func TestSilenceIsNotARefusal(t *testing.T) {
	d := sampleDay(t)
	if err := d.answer(""); err == nil || len(d.request.Vacancy.Declined) > 0 {
		t.Errorf("got %v, with %v declined", err, d.request.Vacancy.Declined)
	}
}
