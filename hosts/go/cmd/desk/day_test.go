package main

// These tests work through a day's vacancies at the desk, which keeps what it records.

import (
	"errors"
	"fmt"
	"slices"
	"strings"
	"testing"

	"relief"
)

func TestWhoeverWasNotCoveredIsStillSick(t *testing.T) {
	d := newDay(t)
	d.promote("Pat")
	d.addCrew("Medic 2", hours(7, 19), "Ann", "Bo")
	d.addCrew("Night 1", hours(19, 31), "Nia", "Ned")
	d.hireEMT("Eve", hours(7, 19))
	d.desk(sams, hours(7, 19), "y n")

	d.expectCalls(anns, hours(7, 19))
	d.expectSkip("Sam", relief.OnLeave, "during the vacancy")
	d.expectSkip("Pat", relief.CrewShort, "is on a crew that's short")
	d.desk(anns, hours(7, 19), "")

	d.expectCalls(nias, hours(19, 21), "extension: Pat>Night 1 19-21 +19-21")
	d.expectSkip("Sam", relief.OnLeave, "during the shift")
	d.expectSkip("Ann", relief.OnLeave, "during the shift")
}

func TestAnAbsenceIsRecordedThoughTheAnswersStop(t *testing.T) {
	d := newDay(t)
	d.hireParamedic("Ida")
	if d.tryDesk(sams, hours(7, 12), "") == nil {
		t.Error("the desk didn't ask Ida")
	}
	d.expectLeave("Sam", hours(7, 12))
}

func TestARefusedRequestRecordsNoAbsence(t *testing.T) {
	d := newDay(t)
	if d.tryDesk(sams, hours(7, 20), "") == nil {
		t.Error("a vacancy that outlasts its shift wasn't refused")
	}
	d.expectLeave("Sam")
}

func TestABackfillCanBeReportedSick(t *testing.T) {
	d := newDay(t).withBen()
	d.hireEMT("Eve", hours(7, 19))
	d.hireEMT("Oli")
	d.addCrew("Late 1", hours(20, 32), "Nia", "Ned")
	d.desk(sams, hours(7, 9), "y y")

	d.expectCalls(bens, hours(10, 19), "overtime: Oli>Medic 2 10-19 +10-19")
	d.expectSkip("Eve", relief.Absent, "is the one who is absent")
	d.desk(bens, hours(10, 19), "n")
	d.expectLeave("Eve", hours(10, 19))
	d.expectLeave("Ben")

	d.setVacancy(pats, hours(12, 19))
	d.expectSkip("Ann", relief.CrewShort, "is on a crew that's short")

	d.setVacancy(relief.Place{Crew: "Late 1"}, hours(20, 32))
	d.expectSkip("Ben", relief.RestBefore, "finishes work 1h before the vacancy")
}

func TestASeatsOldHolderNeedsRestThoughTheirBackfillIsReplaced(t *testing.T) {
	d := newDay(t).withBen()
	d.hireEMT("Eve", hours(7, 19))
	d.hireEMT("Oli")
	d.addCrew("Late 1", hours(20, 32), "Nia", "Ned")
	d.desk(sams, hours(7, 9), "y y")
	d.desk(bens, hours(7, 19), "y")
	d.expectLeave("Eve", hours(7, 19))

	d.setVacancy(bens, hours(12, 19))
	d.expectSkip("Oli", relief.Absent, "is the one who is absent")
	d.setVacancy(relief.Place{Crew: "Late 1"}, hours(20, 32))
	d.expectSkip("Ben", relief.RestBefore, "finishes work 1h before the vacancy")
}

func TestASeatThatChangesHandsIsAskedAboutInParts(t *testing.T) {
	d := newDay(t)
	d.hireParamedic("Gus")
	d.hireParamedic("Ida")
	d.desk(sams, hours(12, 19), "y")

	before := fmt.Sprint(d.request.Crews, d.request.People)
	err := d.tryDesk(sams, hours(10, 14), "y")
	if !errors.Is(err, relief.ErrBadRequest) || !strings.Contains(err.Error(), "ask about each part") {
		t.Errorf("got %v, want a refusal", err)
	}
	if after := fmt.Sprint(d.request.Crews, d.request.People); after != before {
		t.Errorf("a refused request recorded %s", after)
	}

	d.expectCalls(sams, hours(12, 19), "overtime: Ida>Medic 1 12-19 +12-19")
	d.expectSkip("Gus", relief.Absent, "is the one who is absent")
	d.expectSkip("Sam", relief.OnLeave, "during the vacancy")
}

func TestNobodyIsMovedFromASeatThatTheyWillBeAwayFrom(t *testing.T) {
	for _, answers := range []string{"y", "n n"} {
		d := newDay(t).withBen()
		d.hireEMT("Oli")
		d.hireEMT("Una")
		d.desk(bens, hours(12, 19), answers)
		d.expectCalls(sams, hours(7, 9))
		d.expectSkip("Ben", relief.CrewShort, "before its shift ends")
	}
}

func TestNobodyOnTheVacantCrewLeavesASeatThatTheyWillBeAwayFrom(t *testing.T) {
	d := newDay(t)
	d.promote("Pat")
	d.hireEMT("Oli")
	d.hireEMT("Una")
	d.desk(pats, hours(12, 19), "y")
	d.expectCalls(sams, hours(7, 9))
	d.expectSkip("Pat", relief.CrewShort, "will be away from their own seat")
}

// withGilAndIda has two paramedics. Gil is spare, and Ida is off duty.
func withGilAndIda(t *testing.T) *day {
	d := newDay(t)
	d.hireParamedic("Gil", hours(7, 19))
	d.hireParamedic("Ida")
	return d
}

func TestASpareIsStillSpareAfterTheirCover(t *testing.T) {
	d := withGilAndIda(t)
	d.desk(sams, hours(7, 9), "y")
	d.expectCalls(pats, hours(14, 16), "spare: Gil>Medic 1 14-16", "overtime: Ida>Medic 1 14-16 +14-18")
	d.expectCalls(sams, hours(9, 19), "spare: Gil>Medic 1 9-19", "overtime: Ida>Medic 1 9-19 +9-19")
	d.expectCalls(pats, hours(8, 10), "overtime: Ida>Medic 1 8-10 +8-12")
	d.expectSkip("Gil", relief.AlreadyWorking, "at the same time")
}

func TestASpareIsStillSpareBeforeTheirCover(t *testing.T) {
	d := withGilAndIda(t)
	d.desk(pats, hours(14, 16), "y")
	d.expectCalls(sams, hours(7, 9), "spare: Gil>Medic 1 7-9", "overtime: Ida>Medic 1 7-9 +7-11")
}

func TestASpareIsStillSpareAfterAShortCrewsWholeShift(t *testing.T) {
	d := withGilAndIda(t)
	d.addCrew("Medic 2", hours(7, 11), "Ann", "Bo")
	d.desk(anns, hours(7, 11), "y")
	d.person("Ann").Leave = []relief.Period{hours(7, 31)}
	d.expectCalls(sams, hours(12, 19), "spare: Gil>Medic 1 12-19", "overtime: Ida>Medic 1 12-19 +12-19")
}

func TestWhoeverIsWaitingOutACallOutIsNoSpare(t *testing.T) {
	d := newDay(t)
	d.hireParamedic("Ida")
	d.desk(sams, hours(7, 9), "y")
	d.expectCalls(sams, hours(9, 11))
	d.expectSkip("Ida", relief.AlreadyWorking, "at the same time")
}

func TestASpareWhoTookASeatCanBeMoved(t *testing.T) {
	for _, shift := range []relief.Period{hours(6, 19), hours(7, 20)} {
		d := newDay(t)
		d.addCrew("Medic 2", hours(7, 19), "Ann", "Bo")
		d.hireParamedic("Gil", shift)
		d.hireEMT("Eve", hours(7, 19))
		d.desk(pats, hours(7, 19), "y")
		d.expectCalls(anns, hours(12, 19), "moves: Eve>Medic 1 12-19, Gil>Medic 2 12-19")
	}
}

func withGilInPatsSeat(t *testing.T, spareShift, vacancy relief.Period) *day {
	d := newDay(t)
	d.addCrew("Night 1", hours(19, 31), "Nia", "Ned")
	d.hireParamedic("Gil", spareShift)
	d.desk(pats, vacancy, "y")
	return d
}

func TestASpareWhoTookASeatCanBeExtendedWithinTheirWholeDuty(t *testing.T) {
	for _, vacancy := range []relief.Period{hours(7, 19), hours(12, 19)} {
		d := withGilInPatsSeat(t, hours(6, 19), vacancy)
		d.expectCalls(nias, hours(19, 22), "extension: Sam>Night 1 19-22 +19-22", "extension: Gil>Night 1 19-22 +19-22")
		d.expectCalls(nias, hours(19, 23), "extension: Sam>Night 1 19-23 +19-23")
		d.expectSkip("Gil", relief.TooLong, "(17h against 16h)")
	}
}

func TestTheRestOfASpareShiftIsNoOvertime(t *testing.T) {
	d := withGilInPatsSeat(t, hours(7, 20), hours(7, 19))
	d.expectCalls(nias, hours(19, 20), "spare: Gil>Night 1 19-20", "extension: Sam>Night 1 19-20 +19-20")
	d.expectCalls(nias, hours(19, 22), "extension: Sam>Night 1 19-22 +19-22", "extension: Gil>Night 1 19-22 +20-22")
}

func TestASpareWhoTookASeatNeedsRestAroundTheirWholeDuty(t *testing.T) {
	d := withGilInPatsSeat(t, hours(6, 19), hours(7, 19))
	gil := d.person("Gil")
	gil.OtherWork = append(gil.OtherWork, hours(-12, -4))
	d.setVacancy(sams, hours(12, 19))
	d.expectSkip("Gil", relief.RestBefore, "finishes work 10h before their shift")
}

func TestWhoeverAgreedToStayOnCanStillBeMoved(t *testing.T) {
	d := newDay(t).withBen()
	d.addCrew("Night 1", hours(19, 31), "Nia", "Ned")
	d.hireEMT("Eve", hours(7, 19))
	d.desk(nias, hours(19, 21), "n n y")
	d.expectCalls(sams, hours(12, 19), "moves: Eve>Medic 2 12-19, Ben>Medic 1 12-19")
}

func TestOtherWorkIsNotJoinedToASpareShift(t *testing.T) {
	d := newDay(t)
	d.hireParamedic("Kim", hours(7, 19))
	d.person("Kim").OtherWork = []relief.Period{hours(-5, 7)}
	d.expectCalls(sams, hours(7, 19))
	d.expectSkip("Kim", relief.RestBefore, "finishes work 0h before")
}

func TestIDsAreComparedAsText(t *testing.T) {
	d := newDay(t)
	d.hireParamedic("987")
	d.hireParamedic("1042")
	d.person("1042").SeniorSince = d.person("987").SeniorSince
	d.expectCalls(sams, hours(7, 19), "overtime: 1042>Medic 1 7-19 +7-19", "overtime: 987>Medic 1 7-19 +7-19")
	d.expectTold("987", "Comes after 1042, who ties on overtime offered (0h) and on seniority, and has the lower id.")
}

func TestAnOfferThatIsListedTwiceCountsTwice(t *testing.T) {
	d := newDay(t)
	d.hireParamedic("Gus")
	d.hireParamedic("Ida")
	d.person("Gus").OvertimeOffers = []relief.Period{hours(-48, -42), hours(-48, -42)}
	d.person("Ida").OvertimeOffers = []relief.Period{hours(-48, -40)}
	d.expectCalls(sams, hours(7, 19), "overtime: Ida>Medic 1 7-19 +7-19", "overtime: Gus>Medic 1 7-19 +7-19")
	d.expectTold("Gus", "Comes after Ida, who has been offered less overtime (8h against 12h).")
}

func TestNobodyIsAbsentFromASeatWithNoHolder(t *testing.T) {
	d := newDay(t)
	d.request.People = slices.DeleteFunc(d.request.People, func(person relief.Person) bool { return person.ID == "Sam" })
	d.crew("Medic 1").Seats[0].Holder = ""
	d.hireParamedic("Gus")
	d.hireParamedic("Ida")

	d.expectCalls(sams, hours(12, 19), "overtime: Gus>Medic 1 12-19 +12-19", "overtime: Ida>Medic 1 12-19 +12-19")
	d.expectSkip("Pat", relief.Unqualified, "paramedic")
	d.desk(sams, hours(12, 19), "y")

	if err := d.tryDesk(sams, hours(10, 14), "y"); !errors.Is(err, relief.ErrBadRequest) ||
		!strings.Contains(err.Error(), "the seat changes hands") {
		t.Errorf("got %v, want a refusal", err)
	}

	d.expectCalls(sams, hours(7, 12), "overtime: Ida>Medic 1 7-12 +7-12")
	d.expectSkip("Gus", relief.RestAfter, "starts work again 0h after the vacancy")
	d.expectSkip("Pat", relief.Unqualified, "paramedic")
	d.desk(sams, hours(7, 12), "y")
	for _, person := range d.request.People {
		d.expectLeave(person.ID)
	}
}

func TestACrewThatReliesOnCoverIsShortOnceTheCoverIsAway(t *testing.T) {
	d := newDay(t)
	d.addCrew("Medic 2", hours(7, 19), "Ann", "Bo")
	d.hireEMT("Oli")
	d.desk(bens, hours(12, 19), "y")

	d.desk(sams, hours(7, 9), "")
	d.expectSkip("Ann", relief.CrewShort, "is on a crew that would be short without cover")

	d.expectCalls(bens, hours(15, 19))
	d.expectSkip("Oli", relief.Absent, "is the one who is absent")
	d.desk(bens, hours(15, 19), "")

	d.setVacancy(sams, hours(7, 9))
	d.expectSkip("Ann", relief.CrewShort, "is on a crew that's short of a qualified member")
}

func TestWhoeverMovedForPartOfAShiftIsNotUsedAgainInIt(t *testing.T) {
	d := newDay(t)
	d.addCrew("Medic 2", hours(7, 19), "Ann", "Bo")
	d.hireParamedic("Gil", hours(7, 19))
	d.hireEMT("Eve", hours(7, 19))
	d.desk(pats, hours(7, 19), "y")
	d.expectCalls(anns, hours(7, 9), "moves: Eve>Medic 1 7-19, Gil>Medic 2 7-9")
	d.desk(anns, hours(7, 9), "y y")

	d.expectCalls(anns, hours(14, 16))
	d.expectSkip("Gil", relief.AlreadyWorking, "has other work during their shift")
	d.expectSkip("Eve", relief.AlreadyWorking, "has other work at the same time")
}

func TestWhoeverWasCalledInIsOnlyExtendedFromAWholeShift(t *testing.T) {
	withGusInSamsSeat := func(vacancy relief.Period) *day {
		d := newDay(t)
		d.addCrew("Night 1", hours(19, 31), "Nia", "Ned")
		d.hireParamedic("Gus")
		d.desk(sams, vacancy, "y")
		sam := d.person("Sam")
		sam.Leave = append(sam.Leave, hours(19, 31))
		return d
	}

	d := withGusInSamsSeat(hours(7, 19))
	d.expectCalls(nias, hours(19, 21), "extension: Gus>Night 1 19-21 +19-21")
	d.expectTold("Gus", "Gus has a seat on Medic 1, is qualified and rested, and can be asked to stay on for 2h. "+
		"Comes first, having been offered 12h of overtime.")

	d = withGusInSamsSeat(hours(12, 19))
	d.expectCalls(nias, hours(19, 21))
	d.expectSkip("Gus", relief.RestBefore, "finishes work 0h before the vacancy")
}

// Una could free Dee, but Car 3 needs no backfill in the one call, so she's in line for nothing.
func TestOnlyTheMoverOfAnUnusedRouteIsToldWhoCameAhead(t *testing.T) {
	d := newDay(t)
	d.hire("Fay", "EMT", "paramedic", "rescue")
	d.hire("Cal", "rescue", "driver")
	d.hire("Dee", "rescue", "radio")
	d.hire("Oli", "driver")
	d.hire("Una", "radio")
	d.person("Oli").OvertimeOffers = []relief.Period{hours(-65, -53)}
	d.addCar("Car 1", hours(7, 19), "rescue", "Fay")
	d.addCar("Car 2", hours(7, 19), "driver", "Cal")
	d.addCar("Car 3", hours(7, 19), "radio", "Dee")

	d.expectCalls(sams, hours(7, 19), "moves with overtime: Oli>Car 2 7-19 +7-19, Cal>Car 1 7-19, Fay>Medic 1 7-19")
	d.expectTold("Dee", "As a backfill on Car 1, comes after Cal, "+
		"who has been offered the same overtime (0h) and is more senior.")
	d.expectTold("Una", "Una lacks the qualification paramedic, which the vacant seat needs.")
}
