package main

import (
	"bufio"
	"strings"
	"testing"
)

func TestTheDeskWorksDownTheList(t *testing.T) {
	const hours = " from 07:00 to 19:00? (y/n)\n"
	const eve, ben = "Will Eve work on Medic 2" + hours, "Will Ben work on Medic 1" + hours
	const ida, gus = "Will Ida work on Medic 1" + hours, "Will Gus work on Medic 1" + hours
	for _, test := range []struct {
		answers, ending string
		idasOffers      int
		holder          string
	}{
		{"y\ny\n", eve + ben + "Ben covers Medic 1.\n", 0, "Ben"},
		{"y\nn\nmaybe\ny\n", eve + ben + ida + ida + "Ida covers Medic 1.\n", 1, "Ida"},
		{"n\nn\nn\n", eve + ida + gus + "Nobody is left to call.\n", 1, "Sam"},
	} {
		var out strings.Builder
		request := sickCall()
		if err := findCover(&request, bufio.NewScanner(strings.NewReader(test.answers)), &out); err != nil {
			t.Fatal(err)
		}
		if got := out.String()[strings.Index(out.String(), "Will "):]; got != test.ending {
			t.Errorf("answers %q gave\n%s", test.answers, got)
		}
		if got := len(request.People[6].OvertimeOffers); got != test.idasOffers {
			t.Errorf("answers %q recorded %d offers to Ida", test.answers, got)
		}
		if got := request.Crews[0].Seats[0].Holder; got != test.holder {
			t.Errorf("answers %q left %s in the seat", test.answers, got)
		}
	}
}

func TestSilenceIsNotARefusal(t *testing.T) {
	request := sickCall()
	err := findCover(&request, bufio.NewScanner(strings.NewReader("")), &strings.Builder{})
	if err == nil || len(request.Vacancy.Declined) > 0 {
		t.Errorf("got %v, with %v declined", err, request.Vacancy.Declined)
	}
}
