package main

// These tests record one yes, and check what the next list makes of it.

import (
	"testing"

	"relief"
)

func TestTheEndOfASpareShiftStillNeedsRest(t *testing.T) {
	d := sampleDay(t)
	d.person("Eve").SpareShifts = []relief.Period{hours(7, 23)}
	d.accept("Ben")
	car := d.addCar("Car", hours(30, 42), "EMT", "")
	d.expectOvertime(car, hours(30, 42), "Ann", "Sam", "Kim", "Ben", "Ida", "Pat", "Gus")
}

func TestWhoeverWasCoveredIsStillSick(t *testing.T) {
	d := sampleDay(t)
	d.accept("Ben")
	d.expectOvertime(d.addCar("Car", hours(7, 19), "paramedic", ""), hours(7, 19), "Ida", "Gus")
}

func TestWhoeverCoveredAMorningIsNotMovedInTheAfternoon(t *testing.T) {
	d := sampleDay(t)
	d.crew("Medic 1").Seats[0].Needs = []string{"EMT"}
	d.setVacancy(sams, hours(7, 13))
	d.accept("Ida")
	d.person("Sam").Leave = []relief.Period{hours(7, 19)}
	d.expectCalls(d.addCar("Car", hours(13, 19), "paramedic", ""), hours(13, 19),
		"moves: Eve>Medic 2 13-19, Ben>Car 13-19", "overtime: Kim>Car 13-19 +13-19", "overtime: Gus>Car 13-19 +13-19")
}

func TestACrewThatWasMadeUpCanLendAgain(t *testing.T) {
	d := sampleDay(t)
	d.accept("Ben")
	ida := d.person("Ida")
	ida.Qualifications, ida.SpareShifts = []string{"EMT"}, []relief.Period{hours(7, 19)}
	d.promote("Eve")
	d.promote("Pat")
	d.expectCalls(d.addCar("Car", hours(7, 19), "paramedic", ""), hours(7, 19),
		"moves: Ida>Medic 1 7-19, Pat>Car 7-19", "moves: Ida>Medic 2 7-19, Eve>Car 7-19", "overtime: Gus>Car 7-19 +7-19")
}

func TestABackfillOnOvertimeNeedsRestAfterTheLendingShift(t *testing.T) {
	for _, vacancy := range []relief.Period{hours(7, 19), hours(9, 13)} {
		d := overtimeMorning(t)
		d.crew("Medic 2").Shift = hours(7, 21)
		d.setVacancy(sams, vacancy)
		d.accept("Ben")
		car := d.addCar("Car", hours(31, 44), "EMT", "")
		d.expectOvertime(car, hours(31, 43), "Sam", "Pat")
		d.expectOvertime(car, hours(32, 44), "Sam", "Pat", "Ann", "Ben", "Oli")
	}
}

func TestWhoeverStayedOnNeedsRestAfterTheWholeDuty(t *testing.T) {
	for _, vacancy := range []relief.Period{hours(7, 19), hours(9, 13)} {
		d := lateMorning(t)
		d.setVacancy(sams, vacancy)
		d.request.Vacancy.Declined = []string{"Vic"}
		d.accept("Ben")
		car := d.addCar("Car", hours(31, 44), "EMT", "")
		d.setVacancy(car, hours(31, 43))
		d.expectSkip("Una", relief.RestBefore, "finishes work 10h before")
		d.expectOvertime(car, hours(32, 44), "Sam", "Pat", "Ann", "Ben", "Ida", "Oli", "Una", "Vic")
	}
}

func TestASecondExtensionCountsTheFirst(t *testing.T) {
	d := lateMorning(t)
	d.accept("Ben")
	car := d.addCar("Car", hours(21, 24), "EMT", "")
	d.expectCalls(car, hours(21, 23),
		"extension: Ann>Car 21-23 +21-23", "extension: Una>Car 21-23 +21-23", "extension: Vic>Car 21-23 +21-23",
		"overtime: Sam>Car 21-23 +21-23", "overtime: Ida>Car 21-23 +21-23", "overtime: Oli>Car 21-23 +21-23")
	d.setVacancy(car, hours(21, 24))
	d.expectSkip("Una", relief.TooLong, "(17h against 16h)")

	// The hour before her new seat's shift is part of the same duty.
	d = lateMorning(t)
	d.person("Una").SpareShifts = []relief.Period{hours(6, 19)}
	d.accept("Ben")
	car = d.addCar("Car", hours(21, 23), "EMT", "")
	d.expectCalls(car, hours(21, 22),
		"extension: Ann>Car 21-22 +21-22", "extension: Una>Car 21-22 +21-22", "extension: Vic>Car 21-22 +21-22",
		"overtime: Sam>Car 21-22 +21-22", "overtime: Ida>Car 21-22 +21-22", "overtime: Oli>Car 21-22 +21-22")
	d.setVacancy(car, hours(21, 23))
	d.expectSkip("Una", relief.TooLong, "(17h against 16h)")
}

func TestWhoeverWasCalledInNeedsRestAfterTheWholeCallOut(t *testing.T) {
	for shift, rested := range map[relief.Period][]string{
		hours(7, 19): {"Kim", "Ida", "Gus"},
		hours(7, 9):  {"Sam", "Kim", "Ida", "Pat", "Gus"},
	} {
		d := sampleDay(t).withSamLate()
		d.crew("Medic 1").Shift = shift
		d.accept("Ida")
		car := d.addCar("Car", hours(10, 34), "EMT", "")
		d.setVacancy(car, hours(10, 14))
		d.expectSkip("Ida", relief.AlreadyWorking, "at the same time")
		d.setVacancy(car, hours(21, 33))
		d.expectSkip("Ida", relief.RestBefore, "finishes work 10h before")
		d.expectOvertime(car, hours(22, 34), rested...)
	}
}
