# Ambulance relief call order

When an ambulance seat falls vacant, this library tells a staffing desk whom to call, and in what
order. Your Go program passes in the crews, the staff and the staff agreement. It gets back a ranked
list of calls, and a sentence for each person that says why they're called or passed over. The
library keeps nothing, so your program makes the calls and records the answers.

The list tries five ways to cover the seat, in this order:
1. **Spare staff** are on duty already, and have no seat.
2. **Moves** take someone from another seat, once a *backfill* has replaced them. A short chain of
   moves starts with a spare.
3. **Extension** has someone come in early or stay on, for the vacant seat or as a backfill.
4. **Overtime** calls in someone who is off duty. The hours that they're asked for are a *call-out*.
5. **Moves with overtime** call in someone who is off duty as a backfill.

[NOTES.md](NOTES.md) has the exact rules.

## Try it
You need Stet, Go 1.24 or later, and a C compiler. These commands build the library and run the
sample [desk](hosts/go/cmd/desk), which shows one morning's list and asks you for each answer.

    stet release relief.stet --lib c -o hosts/go/lib
    cd hosts/go
    go run ./cmd/desk

## Get a call order
Build the library as above. Then run this in your own module, with the path to this project:

    go mod edit -require relief@v0.0.0 -replace relief=../relief/hosts/go

In this example Sam is sick, Ida is off duty, and Kim has just worked a night.

```go
package main

import (
	"fmt"
	"log"
	"time"

	"relief"
)

func main() {
	start := time.Date(2027, 1, 7, 7, 0, 0, 0, time.Local)
	day := relief.Period{Start: start, End: start.Add(12 * time.Hour)}
	night := relief.Period{Start: start.Add(-15 * time.Hour), End: start.Add(-3 * time.Hour)}
	hired, medic := start.AddDate(-5, 0, 0), []string{"paramedic"}

	order, err := relief.CallOrder(relief.Request{
		Agreement: relief.Agreement{MinRest: 11 * time.Hour, MaxMoves: 2},
		Vacancy:   relief.Vacancy{Crew: "Medic 1", Seat: 0, Period: day},
		Crews: []relief.Crew{
			{ID: "Medic 1", Shift: day, Seats: []relief.Seat{{Needs: medic, Holder: "Sam"}}},
		},
		People: []relief.Person{
			{ID: "Sam", SeniorSince: hired, Qualifications: medic},
			{ID: "Ida", SeniorSince: hired, Qualifications: medic},
			{ID: "Kim", SeniorSince: hired, Qualifications: medic, OtherWork: []relief.Period{night}},
		},
	})
	if err != nil {
		log.Fatal(err)
	}
	for _, call := range order.Calls {
		fmt.Println("call:", call.Explanation)
	}
	for _, skip := range order.Skipped {
		fmt.Println("skip:", skip.Explanation)
	}
}
```

It prints:

```text
call: Ida is off duty, qualified and rested, and can be offered overtime. Comes first, having been offered 0h of overtime.
skip: Sam is the one who is absent.
skip: Kim finishes work 3h before the vacancy, and wouldn't get the 11h of rest that the agreement requires before going on duty.
```

[relief.go](hosts/go/relief.go) describes every field. The answer is only as good as the request:
- **Pass all work near the vacancy,** past and future, and give each period once. Each needs rest
  from the others, even if they meet, unless they're within one of the person's `UnbrokenDuties`.
  Pass two spare shifts that meet as one period.
- **Leave the sick person in their seat,** which marks them as absent, and give anyone else who is
  sick some `Leave`. Leave doesn't cancel a shift, so take people off any that they missed. If the
  seat changes hands during the vacancy, the request is refused, so ask about each part.
- **List every current qualification.** Names match exactly, and "paramedic" doesn't imply "EMT".
- **Set `MaxExtendedDuty` to allow extension,** and `MinCallOut` for a minimum call-out. Each is off
  at zero. `OtherWork` is never extended.

## Record the answers
The calls are alternatives, so stop at the first one that everyone agrees to. The sample desk's
[main.go](hosts/go/cmd/desk/main.go) and [record.go](hosts/go/cmd/desk/record.go) follow these
steps. If a request is refused, record nothing.

1. **Give the absent person `Leave` for the vacancy's hours** before you ask anyone. They're skipped
   as `Absent`. If they'll be off for longer, give them more, or they may be called that night.
2. **Ask everyone in the call's `Steps`.** If the first step has `Overtime`, ask that person last,
   so that no offer counts against them for a chain that has failed. Ask someone off duty for all of
   their `Overtime`, which may outlast their hours in the seat.
3. **Count each offer, whatever the answer.** Add the step's `Overtime` to that person's
   `OvertimeOffers`.
4. **After a no,** add that person to `Vacancy.Declined`, and get a new order.
5. **Once everyone says yes,** carry out the steps in order, so that nobody leaves a seat before
   their backfill arrives. Record it before you ask about another vacancy:
   - Append each person's whole duty to their `UnbrokenDuties`. That's their step and any call-out,
     joined to any spare shift, seat's shift or unbroken duty of theirs that overlaps or meets it.
     Leave their `SpareShifts` and `OtherWork` alone.
   - Then, if every step is for its crew's whole shift, make each person their new seat's `Holder`,
     and clear its `Covers`. Someone who is extended from a seat keeps that seat too.
   - Otherwise leave the holders alone, and append each step to its seat's `Covers`.

## Limits
- Ids are compared as text. When all else ties, the lower id comes first, so "1042" is before "987".
- An offer of overtime that's listed twice counts twice.
- Someone who refuses one call is left out of every call for that vacancy, even a shorter one.
- The Go package can't be vendored, because `go mod vendor` leaves out the built library. Use
  `replace`, as above.
- The request is taken as true. For example, an unbroken duty is trusted to be unbroken.
- Rest is only a gap between duties. There's no cap on hours in a week or days in a row, and no time
  for travel, so any crew may lend to any other.
- An empty list doesn't show that nothing would work. The library never splits a vacancy between
  people, so ask about each part for that. It never backfills for less than the rest of a shift, or
  borrows from another crew that's short or has cover. It doesn't use anyone whose own roster
  already breaks their rest, who is waiting out a call-out, or who has been moved for part of that
  shift.
- Someone who could take the vacant seat, even by extension, is never used as a backfill.
- Backfills are only ranked against others for the same seat. In a longer chain the movers' ranks
  choose the route, even if another would give the overtime to someone who has been offered less.
- A request for 10,000 people, with 2,000 crews and 6,000 possible backfills, takes about 0.1 s. The
  time grows with the seats times the backfills who can't fill them. It's about 0.6 s if every crew
  needs a qualification that no backfill has, up to 0.5 s if they'd all need extending, and about
  1.3 s if their rest or their cover rules nearly all of them out.

## What's proved
Stet proves these for every request, within the limits above. The claims are in
[relief.stet](relief.stet), under the numbers of the rules in NOTES.md.

- **Every call is safe.** It fills the vacant seat within the limit on moves, and leaves every other
  ambulance that it borrows from with a qualified crew. Everyone in it is qualified and rested, and
  none of them is the absent person, has said no, or has leave in the hours that they're offered.
- **Nothing is booked twice.** Nobody is put in two places at once, and no seat is filled twice.
- **Overtime keeps to the agreement.** No extended duty is over the limit, and no call-out is under
  the minimum. Each step lists exactly the overtime that it takes.
- **The order is the agreement's.** Calls go by their way, and then by fewest moves. People rank by
  the agreement's priorities, the fewest overtime hours offered, seniority and id. Each seat's
  backfill is chosen by fewest moves, and then by rank.
- **Nobody is passed over without a true reason.** Each person is called or skipped, once.
- **No cover is missed.** If there's a safe way to cover the vacancy, the list has a call by that
  way or an earlier one. A spare who is free, qualified and rested for all of it is always called.
- **Bad requests are refused, and no others.** NOTES.md lists what makes one bad.
- **No request makes the library panic,** unless memory runs out. This trusts that Stet's own sort
  only looks at the items of its list.

## What's only tested
The proofs are about one request, and stop at the values that the Stet library returns.

- **The sentences** are worked out again, word for word, by a slow model on 35,000 generated
  districts.
- **That the proved rules are the right ones** is checked by the same model, which goes hour by hour
  and tries every chain. It has to agree on 130,000 districts.
- **Which reason is given,** when several are true of a person or a bad request, is only tested. So
  is the rule that a minimum call-out changes nothing for a vacancy that's at least as long.
- **The Go package** copies values in and out, and refuses a few more requests, such as those with
  unset times. It's compared with a Stet program on 5,000 districts, and is called from many
  goroutines at once.
- **The desk's asking and recording** have their own tests. In 12,000 generated runs of vacancies,
  each list is also checked against what everyone really does, hour by hour.
- **Speed** is tested on requests for 10,000 people, which have to take under two seconds.

`stet prove` checks the proofs. `stet test --scripts` runs all of the tests, and the example above.
A plain `go test ./...` in hosts/go skips the comparison with the Stet program.
