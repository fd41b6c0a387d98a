# Ambulance relief call order

A library that a staffing desk's Go program calls when an ambulance seat falls vacant. It takes the
crews, the staff and the agreement, and returns a ranked call list: spare staff, then short chains
of moves between crews, then extension, in which someone comes in early or stays on, then overtime,
and last moves with overtime, in which someone off duty backfills the chain. Each person gets a
sentence on why they're called where they are, or passed over. The library keeps nothing, so your
program makes the calls and records the answers.
[NOTES.md](NOTES.md) has the rules that the brief doesn't give.

## Try it
You need Stet, Go 1.24 or later, and a C compiler.

    stet release relief.stet --lib c -o hosts/go/lib
    cd hosts/go
    go test ./...
    go run ./cmd/desk

The [desk](hosts/go/cmd/desk) shows the order for a sample morning, and asks you for each answer:

    1. Ben can leave a seat on Medic 2 once Eve (spare) takes a seat on Medic 2. Comes first, …
    2. Ida is off duty, qualified and rested, and can be offered overtime. Comes after Ben, …
    3. Gus is off duty, qualified and rested, and can be offered overtime. Comes after Ida, who has been offered less overtime (0h against 12h).
    Passed over:
    - Sam is the one who is absent.
    …
    Will Eve work on Medic 2 from 07:00 to 19:00? (y/n)

## Call it from Go
Build the library as above. Then, in your own module, with the path to your copy of this project:

    go mod edit -require relief@v0.0.0 -replace relief=../relief/hosts/go

```go
package main

import (
	"fmt"
	"log"
	"time"

	"relief"
)

func main() {
	start := time.Date(2027, 1, 7, 7, 0, 0, 0, time.Local)
	day := relief.Period{Start: start, End: start.Add(12 * time.Hour)}
	night := relief.Period{Start: start.Add(-15 * time.Hour), End: start.Add(-3 * time.Hour)}
	hired, medic := start.AddDate(-5, 0, 0), []string{"paramedic"}

	order, err := relief.CallOrder(relief.Request{
		Agreement: relief.Agreement{MinRest: 11 * time.Hour, MaxMoves: 2},
		Vacancy:   relief.Vacancy{Crew: "Medic 1", Seat: 0, Period: day},
		Crews: []relief.Crew{
			{ID: "Medic 1", Shift: day, Seats: []relief.Seat{{Needs: medic, Holder: "Sam"}}},
		},
		People: []relief.Person{
			{ID: "Sam", SeniorSince: hired, Qualifications: medic},
			{ID: "Ida", SeniorSince: hired, Qualifications: medic},
			{ID: "Kim", SeniorSince: hired, Qualifications: medic, OtherWork: []relief.Period{night}},
		},
	})
	if err != nil {
		log.Fatal(err)
	}
	for _, call := range order.Calls {
		fmt.Println("call:", call.Explanation)
	}
	for _, skip := range order.Skipped {
		fmt.Println("skip:", skip.Explanation)
	}
}
```

[relief.go](hosts/go/relief.go) describes every field. The answer is only as good as the request:
- **Pass all work near the vacancy,** past and future, or rest can't be protected. Give each period
  once: as a seat in a crew, a cover, a spare shift or other work. Each needs rest from the others,
  even if they meet, unless they're within one of the person's `UnbrokenDuties`.
- **Leave the sick person in their seat,** as its `Holder` or in its `Covers`, which marks them as
  absent. If the seat changes hands during the vacancy, the request is refused, so ask about each
  part. Give anyone else who is off sick some `Leave`. Leave doesn't cancel a shift, so take people
  off any that they missed.
- **Names match exactly,** and one qualification doesn't imply another. List both for a paramedic
  who can take an EMT's seat, and leave out any that have lapsed.
- **The calls are alternatives.** A chain has several `Steps`. Get everyone's agreement, and then
  carry them out in order, so that nobody leaves a seat before their backfill has arrived.
- **Set `MaxExtendedDuty` to allow extension.** It's the longest that a shift and its extension may
  last together, and zero allows none. Only a spare shift or a seat is extended, never `OtherWork`.
- **Set `MinCallOut` for a minimum call-out.** Zero means none. If a step is shorter, someone who is
  called in from off duty stays on at the station, with no seat, until the minimum is up.
- **Ask someone off duty for the whole call-out.** That's their step's one `Overtime` period. The
  step's `Period` is just the hours in the seat, and may end sooner.
- **Ask for overtime or an extension last.** In `Extension` and `MovesWithOvertime`, it's the first
  of the `Steps`. Ask everyone who would move before that, so that nobody is charged with an offer
  for a chain that has failed.
- **Count each offer of overtime,** whatever the answer. Add the step's `Overtime` periods to the
  `OvertimeOffers` of that step's person. For an extension, they're just the extra hours. For
  someone off duty, they're the whole call-out, which can be longer than the step or the vacancy.
  Movers have none.
- **After a no,** add the person who said it to `Vacancy.Declined`, and ask again.
- **Give the absent person `Leave` for the vacancy's hours,** whether or not anyone covers. They're
  the one who is skipped as `Absent`. If they'll be off for longer, give them more, or they may be
  called for that night's overtime. Record nothing for a request that's refused.
- **Record a yes before you ask about another vacancy,** as the desk's
  [record.go](hosts/go/cmd/desk/record.go) does, so that later lists see the whole duty:
  - For each step, append that person's whole duty to their `UnbrokenDuties`. That's the step and
    any call-out, joined to any spare shift, seat's shift or unbroken duty of theirs that overlaps
    or meets it. Leave their `SpareShifts` and `OtherWork` alone.
  - Then, if every step is for its crew's whole shift, make each person their new seat's `Holder`,
    and clear its `Covers`. Someone who is extended from a seat keeps that seat too.
  - Otherwise leave the holders alone, and append each step's person and period to its seat's
    `Covers`. For those hours, the crews concerned lend nobody.

A request for 10,000 people, with 2,000 crews on shift and 6,000 people who could backfill them,
takes about 0.1 s. The time grows with the seats times the backfills who can't fill them, so it's
nearer 0.6 s if each crew also has a seat that needs a qualification that none of them has. If
the 6,000 are spares who'd each need extending, it takes 0.1 to 0.5 s, or about 1.3 s if their rest
then rules nearly all of them out. It's about the same if cover that they've agreed to does.

## What's proved
These hold for every answer that the Stet library returns. [src/rules.stet](src/rules.stet) states
them exactly.

**Every call is safe.**
- It fills the vacant seat, with no more moves than the agreement allows. Nobody is in it twice.
- Everyone in it is qualified for their seat, and has no leave during their step. None of them is
  the absent person, who is whoever is due in the vacant seat, or has said no.
- Nobody in it has another seat, a cover or other work during their step.
- Everyone in it has the agreed rest before and after their duty: their shift, with its unbroken
  duty and any extension, or else their call-out.
- No seat is filled twice. Whoever is due in a step's seat, at any time in the step, is either the
  absent person or is moved by the next step. Nobody is moved who has leave later in their shift.
- Any other ambulance that loses someone has a qualified person in every seat, from the start of the
  vacancy to the end of its shift. Each backfill comes before the move that it allows, and is for
  all of those hours.

**Overtime keeps to the agreement.**
- Only a call's first step can be overtime or an extension.
- Nobody is called in from off duty for less than the minimum call-out. Their overtime is one period
  that starts with their step, and lasts as long as the step or the minimum, whichever is longer.
  They have no leave during any of it.
- Anyone else's overtime is just the part of their step that's outside their shift, in time order. A
  spare's shift, here and below, is all of any unbroken duty that it's in.
- Only two kinds of shift are extended: a spare shift that overlaps or meets the vacancy, and a
  seat's shift that meets it and doesn't overlap the step. The whole duty is within the limit, and
  has no leave in it. With the limit at zero, nobody is extended or skipped as "too long".

**The order is the agreement's.** People rank by the agreement's priorities for the seat that they'd
fill, then by the fewest overtime hours offered, then by seniority, and last by id.
- Calls go by spare staff, moves, extension, overtime and moves with overtime, and then by fewest
  moves.
- After that, they go by the rank of whoever would take the vacant seat. But if a backfill would
  work overtime or an extension, the backfill's rank counts first.
- A chain starts with an extension only if no unextended spare could free the call's person within
  the limit on moves. It starts with overtime only if no extension could either.
- Among chains that start in the same way, each seat is backfilled with the fewest moves, and then
  by whoever ranks first for it.

**Nobody is overlooked.**
- A spare whose shift spans the vacancy is called as a spare, if they're qualified and rested, have
  no seat, cover, other work or leave during it, and aren't absent and haven't said no. The shift of
  a seat that they hold counts, even once they've been moved from it.
- If there's a safe way to cover the vacancy, the list has a call by that way or an earlier one.
  That call moves no more people, unless the extra moves avoid an extension or moves with overtime.
- Each person is either called or skipped, once, and the reason for a skip is true:
  - An absence, refusal or missing qualification is as the request gives it.
  - Leave is theirs, and is during the vacancy, their extended duty or their call-out. Someone with
    leave during the vacancy is never skipped for their other work.
  - A partial shift is theirs, and overlaps the vacancy. They have no shift that spans it, or could
    be extended to it.
  - Other work is theirs, and overlaps the duty that they'd have. They couldn't safely take the seat
    from any shift, or on overtime.
  - Rest before or after names their nearest work outside the duty, which is on that side of it and
    too close.
  - "Too long" names their extended duty, which is over the limit.
  - "Crew short" is about some time from the start of the vacancy to the end of their shift. Either
    they have leave then, or a seat on their ambulance has cover, or another of its seats lacks a
    free, qualified holder. On the vacant crew, only their own leave and seat count.
  - "No backfill" means that no spare, extension or overtime could free them within the limit on
    moves.

**Bad requests are refused, and no others.** A request is bad if:
- an id is repeated or unknown, or a period doesn't end after it starts
- the vacancy isn't a seat within its crew's shift, or that seat changes hands during it
- a cover isn't within its crew's shift
- the rest isn't more than zero
- the limit on moves, the longest extended duty or the minimum call-out is negative
- that minimum would end after the last time that the library can hold.

**No request makes the library panic,** unless memory runs out. This trusts that Stet's own sort
only looks at the items of its list.

### What the proofs leave out
- **They're about one request, taken as true.** Recording an absence or a yes for the next request
  is only tested. An unbroken duty is trusted to be unbroken.
- **They stop at the values that the Stet library returns.** They don't cover its sentences, how
  long it takes, or the Go package, which refuses a few more requests.
- **"Safe" means what [NOTES.md](NOTES.md) allows.** Rest is only a gap between duties, so there's
  no cap on hours in a week, and no time for travel.
- **An empty list doesn't show that nothing would work.** The library never splits the vacancy
  between people, backfills for less than the rest of a shift, borrows from another crew that's
  short or has cover, or uses someone whose own roster already breaks their rest. Nor does it use
  someone during a shift that they've been moved from, or while they wait out a call-out.
- **Backfills are only ranked against others for the same seat.** In a chain of two or more moves,
  the movers' ranks choose the route, even if another would give the overtime to someone who has
  been offered less.
- **Someone who could take the vacant seat is never a backfill.** The rules above on choosing a
  chain, and on "no backfill", leave them out.

## What's only tested
- The sentences. On 35,000 generated districts, a slow model works out every word again, including
  the names, hours and call numbers. Those districts use whole hours, so another test reads
  generated lengths of time back from their words, to the microsecond.
- That the proved rules are the ones that were meant. The same model goes hour by hour and tries
  every chain. On 130,000 districts it has to give the same calls, and find each skip's reason true.
- Which problem a refused request is told of, and which reason a person is given if several are
  true.
- That a minimum call-out which the vacancy meets changes no call, skip or explanation.
- The Go package, which copies values in and out. 5,000 generated districts, with times to the
  microsecond in several zones, go both through it and as JSON to a Stet program, and have to get
  the same answers. Other tests have it refuse unset times, empty person ids and the like, and call
  it from many goroutines at once.
- The desk's order of asking, the hours that it asks for, and those that it counts as an offer
  against each person.
- That a request for 10,000 people, with 6,000 who could backfill on overtime or by extension, takes
  under two seconds.
- The desk's records. In 12,000 generated runs of vacancies, covered or not, each list is checked
  against what everyone really does, hour by hour. No call names anyone who is sick, unrested or
  elsewhere, extends a duty past the limit, fills a seat twice or leaves a crew short. The right
  person is named as absent, every free spare is called, and nobody who is on duty for the vacancy
  is told that they lack rest.

`stet prove` checks the proofs, and `stet test --scripts` runs all of the tests. A plain `go test`
skips the comparison with the Stet program, which [test/hosts.sh](test/hosts.sh) builds.
