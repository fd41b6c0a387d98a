package main

// These tests work through a day's vacancies at the desk, which keeps what it records.

import (
	"bufio"
	"errors"
	"fmt"
	"io"
	"slices"
	"strings"
	"testing"
	"time"

	"relief"
)

type day struct {
	*testing.T
	request relief.Request
}

// newDay has Medic 1, with Sam and Pat. People are senior to all who are hired after them.
func newDay(t *testing.T) *day {
	d := &day{t, relief.Request{Agreement: relief.Agreement{
		MinRest: 11 * time.Hour, MaxMoves: 2, MaxExtendedDuty: 16 * time.Hour, MinCallOut: 4 * time.Hour,
	}}}
	d.addCrew("Medic 1", hours(7, 19), "Sam", "Pat")
	return d
}

func (d *day) hireEMT(id string, spareShifts ...relief.Period) {
	d.request.People = append(d.request.People, relief.Person{
		ID: id, SeniorSince: hours(len(d.request.People)-9000, 0).Start,
		Qualifications: []string{"EMT"}, SpareShifts: spareShifts,
	})
}

func (d *day) promote(id string) {
	personOf(&d.request, id).Qualifications = []string{"EMT", "paramedic"}
}

func (d *day) hireParamedic(id string, spareShifts ...relief.Period) {
	d.hireEMT(id, spareShifts...)
	d.promote(id)
}

func (d *day) addCrew(id string, shift relief.Period, paramedic, emt string) {
	d.hireParamedic(paramedic)
	d.hireEMT(emt)
	d.request.Crews = append(d.request.Crews, relief.Crew{ID: id, Shift: shift, Seats: []relief.Seat{
		{Needs: []string{"paramedic"}, Holder: paramedic}, {Needs: []string{"EMT"}, Holder: emt},
	}})
}

// The seats, by who holds them at the start of the day.
var (
	sams, pats = relief.Place{Crew: "Medic 1", Seat: 0}, relief.Place{Crew: "Medic 1", Seat: 1}
	anns, bens = relief.Place{Crew: "Medic 2", Seat: 0}, relief.Place{Crew: "Medic 2", Seat: 1}
	nias       = relief.Place{Crew: "Night 1", Seat: 0}
)

func (d *day) setVacancy(seat relief.Place, period relief.Period) {
	d.request.Vacancy = relief.Vacancy{Crew: seat.Crew, Seat: seat.Seat, Period: period}
}

// answer takes the vacancy to the desk, and types the answers, which are separated by spaces.
func (d *day) answer(answers string) error {
	lines := bufio.NewScanner(strings.NewReader(strings.ReplaceAll(answers, " ", "\n")))
	return findCover(&d.request, lines, io.Discard)
}

func (d *day) tryDesk(seat relief.Place, period relief.Period, answers string) error {
	d.setVacancy(seat, period)
	return d.answer(answers)
}

func (d *day) desk(seat relief.Place, period relief.Period, answers string) {
	d.Helper()
	if err := d.tryDesk(seat, period, answers); err != nil {
		d.Fatal(err)
	}
}

func shown(period relief.Period) string {
	all := hoursIn(period)
	return fmt.Sprintf("%d-%d", all[0], all[len(all)-1]+1)
}

// expectCalls sets the vacancy, and compares its calls, as in "extension: Pat>Night 1 19-21 +19-21".
// It records nothing.
func (d *day) expectCalls(seat relief.Place, period relief.Period, want ...string) {
	d.Helper()
	d.setVacancy(seat, period)
	var got []string
	for _, call := range orderFor(d.T, d.request).Calls {
		var steps []string
		for _, step := range call.Steps {
			text := fmt.Sprintf("%s>%s %s", step.Person, step.To.Crew, shown(step.Period))
			for _, overtime := range step.Overtime {
				text += " +" + shown(overtime)
			}
			steps = append(steps, text)
		}
		got = append(got, fmt.Sprintf("%s: %s", call.Way, strings.Join(steps, ", ")))
	}
	if !slices.Equal(got, want) {
		d.Errorf("the calls are %q, want %q", got, want)
	}
}

// expectSkip compares why a person is passed over for the latest vacancy, and some of the words.
func (d *day) expectSkip(id string, want relief.Reason, words string) {
	d.Helper()
	order := orderFor(d.T, d.request)
	at := slices.IndexFunc(order.Skipped, func(skip relief.Skip) bool { return skip.Person == id })
	if at < 0 {
		d.Errorf("%s is called, want %s", id, want)
	} else if skip := order.Skipped[at]; skip.Reason != want || !strings.Contains(skip.Explanation, words) {
		d.Errorf("got %s (%s), want %s (%s)", skip.Reason, skip.Explanation, want, words)
	}
}

// expectTold compares the end of a person's explanation for the latest vacancy.
func (d *day) expectTold(id, ending string) {
	d.Helper()
	order, told := orderFor(d.T, d.request), map[string]string{}
	for _, call := range order.Calls {
		told[call.Person] = call.Explanation
	}
	for _, skip := range order.Skipped {
		told[skip.Person] = skip.Explanation
	}
	if !strings.HasSuffix(told[id], ending) {
		d.Errorf("%s is told %q, which should end %q", id, told[id], ending)
	}
}

func (d *day) expectLeave(id string, want ...relief.Period) {
	d.Helper()
	if got := personOf(&d.request, id).Leave; !slices.Equal(got, want) {
		d.Errorf("%s has leave %v, want %v", id, got, want)
	}
}

func TestWhoeverWasNotCoveredIsStillSick(t *testing.T) {
	d := newDay(t)
	d.promote("Pat")
	d.addCrew("Medic 2", hours(7, 19), "Ann", "Bo")
	d.addCrew("Night 1", hours(19, 31), "Nia", "Ned")
	d.hireEMT("Eve", hours(7, 19))
	d.desk(sams, hours(7, 19), "y n")

	d.expectCalls(anns, hours(7, 19))
	d.expectSkip("Sam", relief.OnLeave, "during the vacancy")
	d.expectSkip("Pat", relief.CrewShort, "is on a crew that's short")
	d.desk(anns, hours(7, 19), "")

	d.expectCalls(nias, hours(19, 21), "extension: Pat>Night 1 19-21 +19-21")
	d.expectSkip("Sam", relief.OnLeave, "during the shift")
	d.expectSkip("Ann", relief.OnLeave, "during the shift")
}

func TestAnAbsenceIsRecordedThoughTheAnswersStop(t *testing.T) {
	d := newDay(t)
	d.hireParamedic("Ida")
	if d.tryDesk(sams, hours(7, 12), "") == nil {
		t.Error("the desk didn't ask Ida")
	}
	d.expectLeave("Sam", hours(7, 12))
}

func TestARefusedRequestRecordsNoAbsence(t *testing.T) {
	d := newDay(t)
	if d.tryDesk(sams, hours(7, 20), "") == nil {
		t.Error("a vacancy that outlasts its shift wasn't refused")
	}
	d.expectLeave("Sam")
}

// withBen adds Medic 2, whose EMT's seat is held by a paramedic.
func (d *day) withBen() *day {
	d.addCrew("Medic 2", hours(7, 19), "Ann", "Ben")
	d.promote("Ben")
	return d
}

func TestABackfillCanBeReportedSick(t *testing.T) {
	d := newDay(t).withBen()
	d.hireEMT("Eve", hours(7, 19))
	d.hireEMT("Oli")
	d.addCrew("Late 1", hours(20, 32), "Nia", "Ned")
	d.desk(sams, hours(7, 9), "y y")

	d.expectCalls(bens, hours(10, 19), "overtime: Oli>Medic 2 10-19 +10-19")
	d.expectSkip("Eve", relief.Absent, "is the one who is absent")
	d.desk(bens, hours(10, 19), "n")
	d.expectLeave("Eve", hours(10, 19))
	d.expectLeave("Ben")

	d.setVacancy(pats, hours(12, 19))
	d.expectSkip("Ann", relief.CrewShort, "is on a crew that's short")

	d.setVacancy(relief.Place{Crew: "Late 1"}, hours(20, 32))
	d.expectSkip("Ben", relief.RestBefore, "finishes work 1h before the vacancy")
}

func TestASeatsOldHolderNeedsRestThoughTheirBackfillIsReplaced(t *testing.T) {
	d := newDay(t).withBen()
	d.hireEMT("Eve", hours(7, 19))
	d.hireEMT("Oli")
	d.addCrew("Late 1", hours(20, 32), "Nia", "Ned")
	d.desk(sams, hours(7, 9), "y y")
	d.desk(bens, hours(7, 19), "y")
	d.expectLeave("Eve", hours(7, 19))

	d.setVacancy(bens, hours(12, 19))
	d.expectSkip("Oli", relief.Absent, "is the one who is absent")
	d.setVacancy(relief.Place{Crew: "Late 1"}, hours(20, 32))
	d.expectSkip("Ben", relief.RestBefore, "finishes work 1h before the vacancy")
}

func TestASeatThatChangesHandsIsAskedAboutInParts(t *testing.T) {
	d := newDay(t)
	d.hireParamedic("Gus")
	d.hireParamedic("Ida")
	d.desk(sams, hours(12, 19), "y")

	before := fmt.Sprint(d.request.Crews, d.request.People)
	err := d.tryDesk(sams, hours(10, 14), "y")
	if !errors.Is(err, relief.ErrBadRequest) || !strings.Contains(err.Error(), "ask about each part") {
		t.Errorf("got %v, want a refusal", err)
	}
	if after := fmt.Sprint(d.request.Crews, d.request.People); after != before {
		t.Errorf("a refused request recorded %s", after)
	}

	d.expectCalls(sams, hours(12, 19), "overtime: Ida>Medic 1 12-19 +12-19")
	d.expectSkip("Gus", relief.Absent, "is the one who is absent")
	d.expectSkip("Sam", relief.OnLeave, "during the vacancy")
}

func TestNobodyIsMovedFromASeatThatTheyWillBeAwayFrom(t *testing.T) {
	for _, answers := range []string{"y", "n n"} {
		d := newDay(t).withBen()
		d.hireEMT("Oli")
		d.hireEMT("Una")
		d.desk(bens, hours(12, 19), answers)
		d.expectCalls(sams, hours(7, 9))
		d.expectSkip("Ben", relief.CrewShort, "before its shift ends")
	}
}

func TestNobodyOnTheVacantCrewLeavesASeatThatTheyWillBeAwayFrom(t *testing.T) {
	d := newDay(t)
	d.promote("Pat")
	d.hireEMT("Oli")
	d.hireEMT("Una")
	d.desk(pats, hours(12, 19), "y")
	d.expectCalls(sams, hours(7, 9))
	d.expectSkip("Pat", relief.CrewShort, "will be away from their own seat")
}

func withGilAndIda(t *testing.T) *day {
	d := newDay(t)
	d.hireParamedic("Gil", hours(7, 19))
	d.hireParamedic("Ida")
	return d
}

func TestASpareIsStillSpareAfterTheirCover(t *testing.T) {
	d := withGilAndIda(t)
	d.desk(sams, hours(7, 9), "y")
	d.expectCalls(pats, hours(14, 16), "spare: Gil>Medic 1 14-16", "overtime: Ida>Medic 1 14-16 +14-18")
	d.expectCalls(sams, hours(9, 19), "spare: Gil>Medic 1 9-19", "overtime: Ida>Medic 1 9-19 +9-19")
	d.expectCalls(pats, hours(8, 10), "overtime: Ida>Medic 1 8-10 +8-12")
	d.expectSkip("Gil", relief.AlreadyWorking, "at the same time")
}

func TestASpareIsStillSpareBeforeTheirCover(t *testing.T) {
	d := withGilAndIda(t)
	d.desk(pats, hours(14, 16), "y")
	d.expectCalls(sams, hours(7, 9), "spare: Gil>Medic 1 7-9", "overtime: Ida>Medic 1 7-9 +7-11")
}

func TestASpareIsStillSpareAfterAShortCrewsWholeShift(t *testing.T) {
	d := withGilAndIda(t)
	d.addCrew("Medic 2", hours(7, 11), "Ann", "Bo")
	d.desk(anns, hours(7, 11), "y")
	personOf(&d.request, "Ann").Leave = []relief.Period{hours(7, 31)}
	d.expectCalls(sams, hours(12, 19), "spare: Gil>Medic 1 12-19", "overtime: Ida>Medic 1 12-19 +12-19")
}

func TestWhoeverIsWaitingOutACallOutIsNoSpare(t *testing.T) {
	d := newDay(t)
	d.hireParamedic("Ida")
	d.desk(sams, hours(7, 9), "y")
	d.expectCalls(sams, hours(9, 11))
	d.expectSkip("Ida", relief.AlreadyWorking, "at the same time")
}

func TestASpareWhoTookASeatCanBeMoved(t *testing.T) {
	for _, shift := range []relief.Period{hours(6, 19), hours(7, 20)} {
		d := newDay(t)
		d.addCrew("Medic 2", hours(7, 19), "Ann", "Bo")
		d.hireParamedic("Gil", shift)
		d.hireEMT("Eve", hours(7, 19))
		d.desk(pats, hours(7, 19), "y")
		d.expectCalls(anns, hours(12, 19), "moves: Eve>Medic 1 12-19, Gil>Medic 2 12-19")
	}
}

func withGilInPatsSeat(t *testing.T, spareShift, vacancy relief.Period) *day {
	d := newDay(t)
	d.addCrew("Night 1", hours(19, 31), "Nia", "Ned")
	d.hireParamedic("Gil", spareShift)
	d.desk(pats, vacancy, "y")
	return d
}

func TestASpareWhoTookASeatCanBeExtendedWithinTheirWholeDuty(t *testing.T) {
	for _, vacancy := range []relief.Period{hours(7, 19), hours(12, 19)} {
		d := withGilInPatsSeat(t, hours(6, 19), vacancy)
		d.expectCalls(nias, hours(19, 22), "extension: Sam>Night 1 19-22 +19-22", "extension: Gil>Night 1 19-22 +19-22")
		d.expectCalls(nias, hours(19, 23), "extension: Sam>Night 1 19-23 +19-23")
		d.expectSkip("Gil", relief.TooLong, "(17h against 16h)")
	}
}

func TestTheRestOfASpareShiftIsNoOvertime(t *testing.T) {
	d := withGilInPatsSeat(t, hours(7, 20), hours(7, 19))
	d.expectCalls(nias, hours(19, 20), "spare: Gil>Night 1 19-20", "extension: Sam>Night 1 19-20 +19-20")
	d.expectCalls(nias, hours(19, 22), "extension: Sam>Night 1 19-22 +19-22", "extension: Gil>Night 1 19-22 +20-22")
}

func TestASpareWhoTookASeatNeedsRestAroundTheirWholeDuty(t *testing.T) {
	d := withGilInPatsSeat(t, hours(6, 19), hours(7, 19))
	gil := personOf(&d.request, "Gil")
	gil.OtherWork = append(gil.OtherWork, hours(-12, -4))
	d.setVacancy(sams, hours(12, 19))
	d.expectSkip("Gil", relief.RestBefore, "finishes work 10h before their shift")
}

func TestWhoeverAgreedToStayOnCanStillBeMoved(t *testing.T) {
	d := newDay(t).withBen()
	d.addCrew("Night 1", hours(19, 31), "Nia", "Ned")
	d.hireEMT("Eve", hours(7, 19))
	d.desk(nias, hours(19, 21), "n n y")
	d.expectCalls(sams, hours(12, 19), "moves: Eve>Medic 2 12-19, Ben>Medic 1 12-19")
}

func TestOtherWorkIsNotJoinedToASpareShift(t *testing.T) {
	d := newDay(t)
	d.hireParamedic("Kim", hours(7, 19))
	personOf(&d.request, "Kim").OtherWork = []relief.Period{hours(-5, 7)}
	d.expectCalls(sams, hours(7, 19))
	d.expectSkip("Kim", relief.RestBefore, "finishes work 0h before")
}

func TestIDsAreComparedAsText(t *testing.T) {
	d := newDay(t)
	d.hireParamedic("987")
	d.hireParamedic("1042")
	personOf(&d.request, "1042").SeniorSince = personOf(&d.request, "987").SeniorSince
	d.expectCalls(sams, hours(7, 19), "overtime: 1042>Medic 1 7-19 +7-19", "overtime: 987>Medic 1 7-19 +7-19")
	d.expectTold("987", "Comes after 1042, who ties on overtime offered (0h) and on seniority, and has the lower id.")
}

func TestAnOfferThatIsListedTwiceCountsTwice(t *testing.T) {
	d := newDay(t)
	d.hireParamedic("Gus")
	d.hireParamedic("Ida")
	personOf(&d.request, "Gus").OvertimeOffers = []relief.Period{hours(-48, -42), hours(-48, -42)}
	personOf(&d.request, "Ida").OvertimeOffers = []relief.Period{hours(-48, -40)}
	d.expectCalls(sams, hours(7, 19), "overtime: Ida>Medic 1 7-19 +7-19", "overtime: Gus>Medic 1 7-19 +7-19")
	d.expectTold("Gus", "Comes after Ida, who has been offered less overtime (8h against 12h).")
}

func TestNobodyIsAbsentFromASeatWithNoHolder(t *testing.T) {
	d := newDay(t)
	d.request.People = slices.DeleteFunc(d.request.People, func(person relief.Person) bool { return person.ID == "Sam" })
	crewOf(&d.request, "Medic 1").Seats[0].Holder = ""
	d.hireParamedic("Gus")
	d.hireParamedic("Ida")

	d.expectCalls(sams, hours(12, 19), "overtime: Gus>Medic 1 12-19 +12-19", "overtime: Ida>Medic 1 12-19 +12-19")
	d.expectSkip("Pat", relief.Unqualified, "paramedic")
	d.desk(sams, hours(12, 19), "y")

	if err := d.tryDesk(sams, hours(10, 14), "y"); !errors.Is(err, relief.ErrBadRequest) ||
		!strings.Contains(err.Error(), "the seat changes hands") {
		t.Errorf("got %v, want a refusal", err)
	}

	d.expectCalls(sams, hours(7, 12), "overtime: Ida>Medic 1 7-12 +7-12")
	d.expectSkip("Gus", relief.RestAfter, "starts work again 0h after the vacancy")
	d.expectSkip("Pat", relief.Unqualified, "paramedic")
	d.desk(sams, hours(7, 12), "y")
	for _, person := range d.request.People {
		d.expectLeave(person.ID)
	}
}

func TestACrewThatReliesOnCoverIsShortOnceTheCoverIsAway(t *testing.T) {
	d := newDay(t)
	d.addCrew("Medic 2", hours(7, 19), "Ann", "Bo")
	d.hireEMT("Oli")
	d.desk(bens, hours(12, 19), "y")

	d.desk(sams, hours(7, 9), "")
	d.expectSkip("Ann", relief.CrewShort, "is on a crew that would be short without cover")

	d.expectCalls(bens, hours(15, 19))
	d.expectSkip("Oli", relief.Absent, "is the one who is absent")
	d.desk(bens, hours(15, 19), "")

	d.setVacancy(sams, hours(7, 9))
	d.expectSkip("Ann", relief.CrewShort, "is on a crew that's short of a qualified member")
}

func TestWhoeverMovedForPartOfAShiftIsNotUsedAgainInIt(t *testing.T) {
	d := newDay(t)
	d.addCrew("Medic 2", hours(7, 19), "Ann", "Bo")
	d.hireParamedic("Gil", hours(7, 19))
	d.hireEMT("Eve", hours(7, 19))
	d.desk(pats, hours(7, 19), "y")
	d.expectCalls(anns, hours(7, 9), "moves: Eve>Medic 1 7-19, Gil>Medic 2 7-9")
	d.desk(anns, hours(7, 9), "y y")

	d.expectCalls(anns, hours(14, 16))
	d.expectSkip("Gil", relief.AlreadyWorking, "has other work during their shift")
	d.expectSkip("Eve", relief.AlreadyWorking, "has other work at the same time")
}

func TestWhoeverWasCalledInIsOnlyExtendedFromAWholeShift(t *testing.T) {
	withGusInSamsSeat := func(vacancy relief.Period) *day {
		d := newDay(t)
		d.addCrew("Night 1", hours(19, 31), "Nia", "Ned")
		d.hireParamedic("Gus")
		d.desk(sams, vacancy, "y")
		sam := personOf(&d.request, "Sam")
		sam.Leave = append(sam.Leave, hours(19, 31))
		return d
	}

	d := withGusInSamsSeat(hours(7, 19))
	d.expectCalls(nias, hours(19, 21), "extension: Gus>Night 1 19-21 +19-21")
	d.expectTold("Gus", "Gus has a seat on Medic 1, is qualified and rested, and can be asked to stay on for 2h. "+
		"Comes first, having been offered 12h of overtime.")

	d = withGusInSamsSeat(hours(12, 19))
	d.expectCalls(nias, hours(19, 21))
	d.expectSkip("Gus", relief.RestBefore, "finishes work 0h before the vacancy")
}

// Una could free Dee, but Car 3 needs no backfill in the one call, so she's in line for nothing.
func TestOnlyTheMoverOfAnUnusedRouteIsToldWhoCameAhead(t *testing.T) {
	d := newDay(t)
	hire := func(id string, qualifications ...string) {
		d.hireEMT(id)
		personOf(&d.request, id).Qualifications = qualifications
	}
	addCar := func(id, need, holder string) {
		seats := []relief.Seat{{Needs: []string{need}, Holder: holder}}
		d.request.Crews = append(d.request.Crews, relief.Crew{ID: id, Shift: hours(7, 19), Seats: seats})
	}
	hire("Fay", "EMT", "paramedic", "rescue")
	hire("Cal", "rescue", "driver")
	hire("Dee", "rescue", "radio")
	hire("Oli", "driver")
	hire("Una", "radio")
	personOf(&d.request, "Oli").OvertimeOffers = []relief.Period{hours(-65, -53)}
	addCar("Car 1", "rescue", "Fay")
	addCar("Car 2", "driver", "Cal")
	addCar("Car 3", "radio", "Dee")

	d.expectCalls(sams, hours(7, 19), "moves with overtime: Oli>Car 2 7-19 +7-19, Cal>Car 1 7-19, Fay>Medic 1 7-19")
	d.expectTold("Dee", "As a backfill on Car 1, comes after Cal, "+
		"who has been offered the same overtime (0h) and is more senior.")
	d.expectTold("Una", "Una lacks the qualification paramedic, which the vacant seat needs.")
}
