# Ambulance relief call order

A library that a staffing desk's Go program calls when an ambulance seat falls vacant. It takes the
crews, the staff and the agreement, and returns a ranked call list: spare staff, then short chains
of moves between crews, then extension, in which someone comes in early or stays on, then overtime,
and last moves with overtime, in which someone off duty backfills the chain. Each person gets a
sentence on why they're called where they are, or passed over. The library keeps nothing, so your
program makes the calls and records the answers.
[NOTES.md](NOTES.md) has the rules that the brief doesn't give.

## Try it
You need Stet, Go 1.24 or later, and a C compiler.

    stet release relief.stet --lib c -o hosts/go/lib
    cd hosts/go
    go test ./...
    go run ./cmd/desk

The [desk](hosts/go/cmd/desk) shows the order for a sample morning, and asks you for each answer:

    1. Ben can leave a seat on Medic 2 once Eve (spare) takes a seat on Medic 2. Comes first, …
    2. Ida is off duty, qualified and rested, and can be offered overtime. Comes after Ben, …
    3. Gus is off duty, qualified and rested, and can be offered overtime. Comes after Ida, who has been offered less overtime (0h against 12h).
    Passed over:
    - Sam is the one who is absent.
    …
    Will Eve work on Medic 2 from 07:00 to 19:00? (y/n)

## Call it from Go
Build the library as above. Then, in your own module, with the path to your copy of this project:

    go mod edit -require relief@v0.0.0 -replace relief=../relief/hosts/go

```go
package main

import (
	"fmt"
	"log"
	"time"

	"relief"
)

func main() {
	start := time.Date(2027, 1, 7, 7, 0, 0, 0, time.Local)
	day := relief.Period{Start: start, End: start.Add(12 * time.Hour)}
	night := relief.Period{Start: start.Add(-15 * time.Hour), End: start.Add(-3 * time.Hour)}
	hired, medic := start.AddDate(-5, 0, 0), []string{"paramedic"}

	order, err := relief.CallOrder(relief.Request{
		Agreement: relief.Agreement{MinRest: 11 * time.Hour, MaxMoves: 2},
		Vacancy:   relief.Vacancy{Crew: "Medic 1", Seat: 0, Period: day},
		Crews: []relief.Crew{
			{ID: "Medic 1", Shift: day, Seats: []relief.Seat{{Needs: medic, Holder: "Sam"}}},
		},
		People: []relief.Person{
			{ID: "Sam", SeniorSince: hired, Qualifications: medic},
			{ID: "Ida", SeniorSince: hired, Qualifications: medic},
			{ID: "Kim", SeniorSince: hired, Qualifications: medic, OtherWork: []relief.Period{night}},
		},
	})
	if err != nil {
		log.Fatal(err)
	}
	for _, call := range order.Calls {
		fmt.Println("call:", call.Explanation)
	}
	for _, skip := range order.Skipped {
		fmt.Println("skip:", skip.Explanation)
	}
}
```

[relief.go](hosts/go/relief.go) describes every field. The answer is only as good as the request:
- **Pass all work near the vacancy,** past and future, or rest can't be protected. Give each period
  once: as a seat in a crew, a spare shift or other work.
- **Leave the sick person in their seat,** which marks them as absent. Give anyone else who is off
  sick some `Leave`. Leave doesn't cancel a shift, so take people off any that they missed.
- **Names match exactly,** and one qualification doesn't imply another. List both for a paramedic
  who can take an EMT's seat, and leave out any that have lapsed.
- **The calls are alternatives.** A chain has several `Steps`. Get everyone's agreement, and then
  carry them out in order, so that nobody leaves a seat before their backfill has arrived.
- **Set `MaxExtendedDuty` to allow extension.** It's the longest that a shift and its extension may
  last together, and zero allows none. Only a spare shift or a seat is extended, never `OtherWork`.
- **Set `MinCallOut` for a minimum call-out.** Zero means none. If a step is shorter, someone who is
  called in from off duty stays on at the station, with no seat, until the minimum is up.
- **Ask someone off duty for the whole call-out.** That's their step's one `Overtime` period. The
  step's `Period` is just the hours in the seat, and may end sooner.
- **Ask for overtime or an extension last.** In `Extension` and `MovesWithOvertime`, it's the first
  of the `Steps`. Ask everyone who would move before that, so that nobody is charged with an offer
  for a chain that has failed.
- **Count each offer of overtime,** whatever the answer. Add the step's `Overtime` periods to the
  `OvertimeOffers` of that step's person. For an extension, they're just the extra hours. For
  someone off duty, they're the whole call-out, which can be longer than the step or the vacancy.
  Movers have none.
- **After a no,** add the person who said it to `Vacancy.Declined`, and ask again.
- **Before you ask about another vacancy,** give the sick person `Leave`, and record any yes, as the
  desk's [record.go](hosts/go/cmd/desk/record.go) does, so that later lists see the whole duty:
  - If every step is for its crew's whole shift, put the people in their new seats, and remove any
    spare shift that overlaps the step. Keep any of the hours that they gave up, and that the new
    seat lacks, as `OtherWork`. Someone who is extended from a seat keeps that seat too.
  - Otherwise leave the seats and spare shifts alone, and add each step's period to that person's
    `OtherWork`. For those hours, the crews concerned then count as short, and lend nobody.
  - Either way, add any of a call-out that comes after its step to that person's `OtherWork`, or
    their rest would be measured from too early.

A request for 10,000 people, with 2,000 crews on shift and 6,000 people who could backfill them,
takes about 0.1 s. The time grows with the seats times the backfills who can't fill them, so it's
nearer 0.6 s if each crew also has a seat that needs a qualification that none of them has. If
the 6,000 are spares who'd each need extending, it takes 0.1 to 0.5 s, or about 1.3 s if their rest
then rules nearly all of them out.

## What's proved
These hold for every answer that the Stet library returns. [src/rules.stet](src/rules.stet) states
them exactly.
- Any other ambulance that loses someone has a qualified person in every seat, from the start of the
  vacancy to the end of its shift. Each seat is filled in the step before it's emptied.
- Everyone in a call has the agreed rest between those hours and all of their other work, before and
  after. Nobody is in a call twice.
- Only a call's first step can be overtime or an extension. As a backfill, it runs from the start of
  the vacancy to the end of that crew's shift, and the person is rested before and after all of
  those hours.
- An extension is of a spare shift that overlaps or meets the vacancy, or of a seat's shift that
  meets it and doesn't overlap the step. The whole duty is within the limit, has no leave in it, and
  has the agreed rest before and after. With the limit at zero, nobody is extended or "too long".
- Nobody is called in from off duty for less than the minimum call-out. Their overtime is one period
  that starts with their step, and lasts as long as the step or the minimum, whichever is longer.
  They have no leave during any of it, and have the agreed rest before and after.
- Any other step lists, in time order, just its time outside the person's shift as overtime.
- Everyone in a call is qualified for their seat, and isn't the absent person, on leave or someone
  who has said no.
- Each call fills the vacant seat, with no more moves than the agreement allows.
- Calls go by spare staff, moves, extension, overtime and moves with overtime, and then by fewest
  moves. After that they go by whoever would take the vacant seat: the agreement's priorities, the
  fewest overtime hours offered, seniority and then the id. But chains by extension or with overtime
  first go by the person who'd work the overtime, ranked in the same way for the seat they'd fill.
- A chain only rests on an extension if no unextended spare could free that call's person within the
  limit on moves, and only on overtime if no extension could either.
- Each seat in a chain is backfilled with the fewest moves that could do it, from a spare, by
  extension or from overtime as that chain is. Of those who could fill it in that many, the one
  chosen is first by the priorities, overtime hours offered and seniority. So nobody is offered
  overtime or an extension as a backfill ahead of someone who ranks first for that seat and could
  safely work it in the same way. Throughout, anyone who could take the vacant seat is left aside as
  a backfill.
- If there's any safe way to cover the vacancy, even with such a backfill, the list has one, by that
  way or an earlier one. It moves no more people, unless that saves it from an extension or from
  moves with overtime.
- Each person is either called or skipped, once, and the reason for a skip is true:
  - "No backfill" means that no chain within the agreement's limit would free them, from a spare, by
    extension or from overtime, leaving aside anyone who could take the vacant seat.
  - The hours that they'd be on duty for are a shift of theirs that spans the vacancy, or else
    their extended duty if they have a shift to extend, or else their call-out.
  - A partial shift or other work is theirs, and overlaps those hours. A partial shift overlaps the
    vacancy itself, and is never the reason if they have a shift that could be extended.
  - Rest before or after names work on that side of those hours. It leaves less than the agreed
    rest, and none of their other work is nearer.
  - "Too long" names their extended duty, which is over the limit.
  - Leave is theirs, and is during the vacancy, their extended duty or their call-out.
  - An absence, refusal, missing qualification or short crew is as the request gives it.
    Someone with leave during the vacancy is never skipped for their other work.
- A request is refused just when it makes no sense: an id is repeated or unknown, a period doesn't
  end after it starts, the vacancy isn't a seat within its crew's shift, the rest isn't more than
  zero, the limit on moves, the longest extended duty or the minimum call-out is negative, or that
  minimum would end after the last time that the library can hold.
- No request makes the library panic, unless memory runs out. This takes one thing on trust from
  Stet's own library: that its sort only looks at the items of the list.

The proofs stop at the values that the Stet library returns. They don't cover its words, the Go
package, or how long a call takes. A "safe way" is one that [NOTES.md](NOTES.md) allows. It never
splits the vacancy between people, backfills for less than the rest of a shift, or borrows from a
short crew. So an empty list doesn't show that none of those would work.

## What's only tested
- The sentences. On 25,000 generated districts, a slow model works out every word again, including
  the names, hours and call numbers. Those districts use whole hours, so another test reads
  generated lengths of time back from their words, to the microsecond.
- That the proved rules are the ones that were meant. The same model goes hour by hour and tries
  every chain. On 90,000 districts it has to give the same calls, and find each skip's reason true.
- Which problem a refused request is told of, and which reason a person is given if several are
  true.
- That a minimum call-out which the vacancy meets changes no call, skip or explanation.
- The Go package, which copies values in and out. 5,000 generated districts, with times to the
  microsecond in several zones, go both through it and as JSON to a Stet program, and have to get
  the same answers. Other tests have it refuse unset times, empty person ids and the like, and call
  it from many goroutines at once.
- The desk's order of asking, the hours that it asks for, and those that it counts as an offer
  against each person.
- That a request for 10,000 people, with 6,000 who could backfill on overtime or by extension, takes
  under two seconds.
- Recording a yes. Over 9,000 generated runs of vacancies, no later call names anyone who is really
  sick, unrested or elsewhere, extends a real duty past the limit, or leaves a crew short.

`stet prove` checks the proofs, and `stet test --scripts` runs all of the tests. A plain `go test`
skips the comparison with the Stet program, which [test/hosts.sh](test/hosts.sh) builds.
