# Notes

## Rules that must always hold
1. No proposed move leaves another ambulance without a qualified crew, whether the backfill is
   spare, extended or on overtime.
2. Nobody is offered work that breaks their rest before or after it. That goes for all of an
   extended duty, and for all of a call-out, in the seat or not.
3. Nobody is offered a seat that they aren't qualified for, or is called while sick, on leave or
   after saying no. No part of a call-out or an extended duty is during leave.
4. Nobody is put in two places at once, at any time in the hours that they're offered. Nor is anyone
   put in a seat for hours in which someone else has agreed to cover it and is still coming.
5. No extension makes a duty longer than the agreement's limit, and nobody is called in from off
   duty for less than its minimum call-out.
6. The order is spare staff, moves, extension, overtime, and then moves with overtime. Among equally
   eligible people, the one with the fewest overtime hours offered comes first, with seniority
   breaking ties. That goes for a backfill who is extended or on overtime too.
7. Nobody is passed over without a true reason: each person is either on the call list or on the
   list of those skipped, once. Every name and number in their explanation is true.
8. If there's a safe way to cover the vacancy, the list has one. A spare who is free, qualified and
   rested for it is always called, whatever they agreed to earlier, except during a shift that
   they've been moved from for only a part.
9. These rules hold through any run of vacancies, covered or not, if it's recorded as the sample
   desk does it.

## Other rules
### The order
- The agreement's priorities are an ordered list of preferences within each way, such as
  "part-timers" and then "the same station". People are equally eligible if they'd cover in the same
  way, by the same number of moves, and meet the same priorities.
- Within a way, calls go by fewest moves. Next they go by any backfill who is extended or on
  overtime, and only then by whoever takes the vacant seat. The length of the extension or call-out
  doesn't count.
- A person's priorities are judged for the seat that they'd fill. A blank station means none, so it
  gives nobody priority for being at the same station.

### Chains
- A chain's first step is taken by a spare, by someone who is extended, or by someone off duty on
  overtime. Everyone else in it is moved within their rostered hours. The limit on moves counts only
  those who leave a seat.
- Each person gets one chain within the limit: their shortest from an unextended spare, or else
  their shortest by extension, or else their shortest with overtime. Each seat in it is filled with
  the fewest moves, and then by whoever ranks first for that seat.
- A backfill holds the seat from the start of the vacancy to the end of that crew's shift, so the
  ambulance never waits for its own member to come back.
- A step's overtime is the one or two periods outside an extended shift, in time order, or else the
  whole call-out of someone off duty, as one period. Spares and movers have none.
- A crew lends nobody if it's short, or has cover, at any time from the start of the vacancy to the
  end of its shift. That includes the member who'll be away, and two half crews are never merged.
- The vacant crew's own members may change seats, which counts as a move. But nobody is moved out
  of a seat that they'll be away from later in its shift.

### Who is in a seat
- A seat has one holder for its whole shift. For its hours, a cover replaces the holder and any
  cover that was agreed before it.
- Whoever is due in the vacant seat is the absent person, even if they already have leave. A seat
  that's empty for only part of the vacancy counts as changing hands.

### Rest and unbroken duties
- Rest is measured from a person's whole shift, however short the vacancy is, and so is the gap that
  their explanation gives. Leave isn't work, so it needs no rest around it.
- If a shift is in an unbroken duty, rest and the longest extended duty are judged on all of that,
  and it's what an explanation calls their shift. It counts as work, even in hours with no seat.
- Someone with a spare shift in the duty is spare for all of it, apart from their covers, their
  other work and the shifts of seats that they hold. They're extended from either end of it, as a
  spare, and only the hours outside it are overtime.
- Anyone who holds a seat in the duty may be moved within that seat's shift. If they have no spare
  shift, they may be extended where the seat's shift and the duty start or end together.
- Those who moved for part of a shift still need rest around all of it.

### Extension
- Only one shift of a person's is extended. It's either a spare shift that overlaps or exactly meets
  the vacancy, or a seat's shift that exactly meets it and doesn't overlap the step.
- The holder of a seat that's extended doesn't leave it, so it's no move, and their crew may be
  short.
- The extended duty may equal the limit, which doesn't apply to rostered shifts or plain overtime.

### Call-outs
- The minimum call-out applies to anyone who is called in from off duty, for the vacant seat or as a
  backfill. It doesn't apply to spares, movers or people who are extended.
- A call-out starts when its step does. If the step is shorter than the minimum, the person stays on
  at the station, with no seat, until it's up. That may be after the crew's shift has ended.
- Someone whose rest or leave rules out any of a call-out is passed over. It's never cut short or
  started earlier to fit.

### Explanations
- A call with a backfill on overtime says who that is and for how long. A call by extension says who
  would come in early or stay on, and by how long. Both name the person whose priority, hours or
  seniority decided their place.
- When the minimum lengthens a call-out, the call gives its length, and says that it's the
  agreement's minimum.
- Someone with leave during the vacancy is told of that, and not of any clash of hours. A missing
  qualification is only given if their hours are no obstacle.
- Someone who is skipped for their hours is told of work that overlaps them, if any does, and
  otherwise of the work that leaves them the least rest.
- Someone with a shift that could be extended to the vacancy is judged on that duty. They're told of
  leave during it, or else of work that's too near it, or else that it's too long, with its length
  and the limit.
- Someone with no shift to use is judged on their call-out. They're told of work during the vacancy,
  or else of leave during the call-out, or else of work that's during it or too near it. If the work
  during the vacancy is a spare shift or a seat, the reason is "partial shift".
- "Crew short" is the reason for anyone whose crew can't lend them, or who'll be away from their own
  seat. If the crew has cover, they're told that it would be short without it, unless someone who is
  covering is away. A member of the vacant crew is told that they'll be away.
- "No backfill" means that no spare, extension or overtime could free the person within the limit.
- Someone who is skipped is only told that they come after a backfill if that call would work with
  them, and their own chain, in the backfill's place, and would still cover in the same way. So
  someone off duty is told of a seat that's filled on overtime, but not of one that a spare fills.
  The exception is someone who could be extended to fill a seat in a call by moves, and is in line
  for no other. They're told who has it, and that moves come before extensions.

### Refusals
- A request is refused if an id is repeated or unknown, a period doesn't end after it starts, the
  vacancy isn't a seat within its crew's shift, that seat changes hands during it, or a cover isn't
  within its crew's shift.
- It's refused if the agreement's rest isn't more than zero, or its limit on moves, longest extended
  duty or minimum call-out is negative. So is a minimum that would end after the last time that the
  library can hold, some 18,000 years from now.
