# Reviews

## 2027-01-07, after the minimum call-out (a3e3d94)
I found no wrong answer to a single request. I found two bugs in what happens after a yes, when it's
recorded as README.md says and as the desk does it. Both lose safe cover. Neither offers unsafe
work.

Unless a case says otherwise, rest is 11h, the limit on moves is 2, the longest extended duty is 16h
and the minimum call-out is 4h. Crews run from 07:00 to 19:00, with a paramedic's seat and then an
EMT's. Medic 1 has Sam and Pat. Paramedics are also EMTs.

### Bugs
1. **A spare who covers part of a shift is lost for the rest of their own.**
   - Input: Gil, a paramedic, is spare from 07:00 to 19:00, and Ida, a paramedic, is off duty. Sam
     is away from 07:00 to 09:00, and Gil says yes at the desk. Then ask about Pat's seat from 14:00
     to 16:00.
   - Right answer: Gil first, as a spare. He's on duty, and has had no seat since 09:00. SPEC.md
     puts spare staff before overtime, as do rules 5 and 7 of NOTES.md. NOTES.md only sets aside
     "those who moved", and Gil left no seat.
   - What it did: the only call is Ida, for 4h of overtime, and "Gil has other work during their
     shift." If Ida says no, the list is empty. Gil is also passed over if Sam stays away, and the
     desk asks about 09:00 to 19:00.
2. **A spare who takes a whole shift can't be moved afterwards if their own shift was longer, and is
   told that they lack rest.**
   - Input: Gil, a paramedic, is spare from 06:00 to 19:00. Eve, an EMT who is junior to him, is
     spare from 07:00 to 19:00. Medic 2 has Ann and Bo (EMT). Pat is off all day, and Gil says yes
     at the desk. Then ask about Ann's seat from 12:00 to 19:00.
   - Right answer: Eve takes Gil's seat, and Gil takes Ann's (rule 7). Nobody works an extra minute,
     and it's the call that's made if Gil's spare shift starts at 07:00.
   - What it did: the list is empty, and "Gil finishes work 0h before their shift, and wouldn't get
     the 11h of rest…". He has one unbroken duty, so that's no true reason (rule 6). With a spare
     shift from 07:00 to 20:00, he "starts work again 0h after their shift".

### Named gaps that could hurt, for the owner to decide
- **A backfill for part of a shift can't be reported sick.** Sam is away from 07:00 to 09:00, Ben
  moves from Medic 2, and Eve backfills him until 19:00. The seat still names Ben. Eve goes home at
  10:00, and is given leave.
  - Asked about that seat, the list says "Ben is the one who is absent", and offers 9h of overtime
    while he's free. After a yes, the desk records him as on leave.
  - Medic 2 doesn't count as short, and lends Ann at 12:00.
  - If the caller puts Eve in the seat instead, to mark her as absent, Ben's shift drops out of the
    request. **He's then offered overtime at 20:00, an hour after it ends.**
  - The desk's test of runs of vacancies leaves this case out.
- **Someone waiting out a call-out isn't used** (the open question). Ida covers 07:00 to 09:00, and
  is at the station until 11:00. If Sam is another two hours late, Gus is called in for four more.
- **Nothing caps hours.** Someone off duty is offered a 21st day in a row, or a 48h shift. The desk
  asks for that one as "from 07:00 to 07:00".
- **There's no travel time.** Someone can be asked to cover until 09:00 at one station, when their
  own shift starts at 09:00 at another.
- **A mover's rank can decide who gets overtime.** In a chain of two moves, it went to Oli (50h
  offered) and not Una (0h), because the mover whom Oli frees had the lower id. Una isn't told so.
- **A backfill must stay to the end of the shift.** For Sam's two hours, a spare who leaves at 15:00
  is no use without extension, and someone off duty is offered 12h.
- **The list can be empty though people are at hand:** two spares who have half of the shift each,
  or a paramedic whose own crew is short.
- **The request is trusted.** An offer that's listed twice counts twice, and changes the order. A
  shift that someone missed on leave still costs them their rest.

### Also tried, with nothing found
All of this went through the Go package, on a release build.
- Leave and work on each side of a call-out's edges, a call-out over a change of the clocks, lengths
  with fractions of a second, the largest limits, and ids with quotes, newlines and NULs.
- 100,000 drawn districts, each asked again with its people, crews and periods in another order. The
  calls were the same, no step or overtime clashed with leave or rest, and memory didn't grow.
- 2,000 goroutines at once, and README.md's example as written.
- Size. 10,000 people take 0.1 to 0.3 s with many ties, 8,000 refusals or 300 offers each, and
  50,000 take 1.3 s. A chain of 500 moves is found. The slowest was 5.3 s, where 6,000 backfills
  each have 200 past shifts, and a coming one that rules them out.

## 2027-01-07, a second look at the same code (50f96c3)
I found two more bugs, each in a second vacancy on the same day. The first offers unsafe work. The
defaults are those of the review above, and I didn't try its cases again.

### Bugs
1. **When nobody covers a vacancy, the desk forgets that the person is sick, and then strips their
   ambulance.**
   - Input: Pat is a paramedic, in the EMT's seat. Medic 2 has Ann and Bo (EMT). Eve, an EMT, is
     spare from 07:00 to 19:00. Sam is off all day. At the desk, Eve says yes and Pat says no, so
     "Nobody is left to call." Then ask about Ann's seat, for the whole shift.
   - Right answer: Medic 1 is short, so Pat isn't moved, and Sam is on leave (SPEC.md, and rules 1
     and 4 of NOTES.md). That's the answer if Sam is given leave by hand, as README.md says to.
   - What it did: the first call is "Pat can leave a seat on Medic 1 once Eve (spare) takes a seat
     on Medic 1". After two yeses, **Medic 1 has only Eve, and no paramedic**, while the request
     shows a full crew. Asked instead about a night crew's seat from 19:00 to 21:00, it says that
     Sam, who is off sick, "is qualified and rested, and can be asked to stay on for 2h".
   - I ran `findCover` twice on one request. The desk's `main` stops after one vacancy, so this
     hurts a caller who builds on the desk. Its test of runs of vacancies leaves this case out.
2. **A crew that will be short later lends someone, and two people get overtime for one seat.**
   - Input: Medic 2 has Ann and Ben, both paramedics. Oli and Una, EMTs, are off duty. Ben will be
     away from 12:00 to 19:00, and Oli says yes at the desk. That's recorded as README.md says. Then
     ask about Sam's seat from 07:00 to 09:00.
   - Right answer: no call that puts Una in Ben's seat after 12:00, since Oli has it then. NOTES.md
     says "A crew that's short, or will be later in its shift, lends nobody", and that the crews
     concerned in cover for part of a shift lend nobody for those hours.
   - What it did: "Ben can leave a seat on Medic 2 once Una (on overtime for 12h) takes a seat on
     Medic 2." After two yeses, **Oli and Una both have that seat from 12:00 to 19:00**, with no
     warning, and Una is counted 12h. The same list says that Ann can't be moved because Medic 2 is
     short. It also happens when the mover is on the vacant crew.

### Gaps that could hurt, for the owner to decide
- **Someone who is off sick can be first in line for that night's overtime.** Sam is off from 07:00
  to 19:00, and Ida covers. The desk's leave for him ends at 19:00, so for a seat from 19:00 to
  07:00 he's "off duty, qualified and rested", and comes first. README.md doesn't say how long the
  leave should be.
- **Asking twice about part of a shift covers it twice.** Gus says yes to 12:00 to 19:00. Asked
  again, the desk calls in Ida for the same seat and hours, and nothing says that it's covered.
- **A no to one offer is a no to all.** For Sam's two hours, Oli turns down a 24h backfill, and
  isn't asked about the 4h one in the next call. The seat stays empty.
- **Ids are compared as text.** If all else ties, 987 comes after 1042, who "has the lower id".
- **The Go package can't be vendored.** `go mod vendor` leaves out lib/relief.h, and the build
  fails. README.md's `replace` works.

### Also tried, with nothing found
All of this went through the Go package, on a release build.
- 100,000 runs of up to eight vacancies, checked hour by hour, with crews of three, short shifts,
  vacancies out of time order, and leave given when nobody covered. Apart from bug 2, no call named
  anyone sick, unrested or elsewhere, left a crew short, or filled a seat twice.
- 600 lists of up to 3,000 people against a separate sort, with up to 39 priorities, seniority from
  before 1970, and ids that aren't ASCII.
- Life inside a Go program: 30,000 short-lived threads under the profiler, 60,000 refused requests,
  a recovered nil pointer, a signal, and builds with `-race`, cgocheck2 and PIE. Memory didn't grow.
- Size. A year's roster of 182,500 crews takes 0.6 s, and a crew of 3,000 seats 2.1 s. The slowest
  was 8.3 s, for 10,000 people, where 6,000 backfills lack only the last of a seat's 11
  qualifications. With 1,000 people, that takes 0.1 s.
