# Notes

## Open questions
None.

## Rules that must always hold
1. No proposed move leaves another ambulance without a qualified crew, whether the backfill is
   spare, extended or on overtime.
2. Nobody is offered work that breaks their rest before or after it, or is put in two places at
   once. For anyone who is called in, that's all of the hours that they're offered, in the seat or
   not.
3. Nobody is offered an extension that makes their duty longer than the limit, or breaks their rest
   before or after it.
4. Nobody is offered a seat that they aren't qualified for, or is called while sick, on leave or
   after saying no. No part of a call-out is during leave.
5. The order is spare staff, moves, extension, overtime, and then moves with overtime. Among equally
   eligible people, the one with the fewest overtime hours offered comes first, with seniority
   breaking ties. That goes for a backfill who is extended or on overtime too.
6. Nobody is passed over without a true reason: each person is either on the call list or on the
   list of those skipped, once. Every name and number in their explanation is true.
7. If there's a safe way to cover the vacancy, including by extension or moves with overtime, the
   list has one.
8. With the longest extended duty at zero, nobody is extended, and no call, skip or explanation
   takes any account of extension.
9. Nobody is called in from off duty for less than the minimum call-out.
10. With the minimum call-out at zero, no call, skip or explanation takes any account of it.
11. No call puts anyone in a seat for hours in which someone else has agreed to cover it and is
    still coming.
12. A spare who is free, qualified and rested for the vacancy is called, whatever they agreed to
    earlier. The one exception is during a shift that they've been moved from for only a part.
13. These rules hold through any run of vacancies, covered or not, if it's recorded as the sample
    desk does it.

## Other rules
### The order
- The agreement's priorities are an ordered list of preferences within each way, such as
  "part-timers" and then "the same station". People are equally eligible if they'd cover in the same
  way, by the same number of moves, and meet the same priorities.
- Moves with overtime go by fewest moves, then by the person on overtime, whose priorities are
  judged for the seat that they'd fill, and only then by whoever takes the vacant seat. Extensions
  go in the same way, by the extended person. The extension's length doesn't count.
- A blank station means none, so it gives nobody priority for being at the same station.
- If seniority ties too, the lower id comes first.

### Chains
- A chain's first step is taken by a spare, by someone who is extended, or by someone off duty on
  overtime. Everyone else in it is moved within their rostered hours. The limit on moves counts only
  those who leave a seat.
- Each person gets one chain within the limit: their shortest from an unextended spare, or else
  their shortest by extension, or else their shortest with overtime. Of those who could fill a seat
  in it, the one who ranks first for that seat's station is chosen.
- Seats are filled working back from the vacancy, so the mover who ranks first chooses a chain's
  route. That's so even if the overtime on another route would go to someone offered less.
- Someone who could take the vacant seat, even by extension, is never used as a backfill, as that
  would move more people for nothing.
- A backfill holds the seat from the start of the vacancy to the end of that crew's shift, so the
  ambulance never waits for its own member to come back. Overtime is offered for just those hours,
  unless the minimum call-out is longer. A spare who goes home at 15:00 must be extended to free
  anyone on until 19:00, even for 07:00 to 09:00.
- A crew that's short, or will be later in its shift, lends nobody, not even the member who'll be
  away. Two half crews are never merged.
- The vacant crew's own members may change seats, which counts as a move. But nobody is moved out
  of a seat that they'll be away from later in its shift. They're skipped as "crew short".
- Distance doesn't count, so any crew in the request may lend to any other. Nobody leaves a seat
  until their backfill has arrived.

### Cover for part of a shift
- A seat has one holder for its whole shift, and lists any cover for part of it. For its hours, a
  cover replaces the holder and any cover that was agreed before it.
- The absent person is whoever is due in the seat during the vacancy, even if they already have
  leave. A vacancy is refused if the seat changes hands during it, which includes being empty for
  only part of it.
- A crew lends nobody if it has cover at any time from the start of the vacancy. Its members are
  skipped as "crew short". They're told that it's short if someone who is covering is away, and
  otherwise that it would be short without cover.
- Those who moved for part of a shift aren't used again during that shift, and still need rest
  around all of it.

### Unbroken duties
- Work within one of a person's unbroken duties needs no rest between its parts. Their rest, and the
  longest extended duty, are judged on all of it, and that's what an explanation calls their shift.
  The duty counts as work, even in hours when they have no seat.
- Someone with a spare shift in the duty is spare for all of it, apart from their covers, their
  other work and the shifts of seats that they hold. They're extended from either end of it, as a
  spare, and only the hours outside it are overtime.
- Anyone who holds a seat in the duty may be moved within that seat's shift. If they have no spare
  shift, they may be extended where the seat's shift and the duty start or end together.

### Extension
- The agreement's longest extended duty allows no extension at zero, and is refused if it's
  negative. It doesn't limit rostered shifts or plain overtime.
- A step may run outside one shift of the person's own. That's either a spare shift that overlaps or
  exactly meets the vacancy, or a seat whose shift exactly meets it. Other work is never extended.
- A step mustn't overlap the shift of a seat that's extended. Its holder leaves no seat, so it's no
  move, and their crew may be short.
- The extended duty is the shift and the step together, and may equal the limit. The person must
  have no leave during any of it, and the agreed rest between it and all of their other work.
- The extended person takes the call's first step: the vacant seat, or a backfill for a backfill's
  usual hours. Nobody else in that call works overtime.
- Every step lists its overtime in time order: the one or two periods outside an extended shift, the
  whole call-out for someone off duty, and otherwise nothing.

### Call-outs
- The agreement's minimum call-out applies to anyone who is called in from off duty, for the vacant
  seat or as a backfill. It doesn't apply to spares, movers or people who are extended.
- There's no minimum at zero, and a negative one is refused. So is one that would end after the last
  time that the library can hold, some 18,000 years from now.
- A call-out starts when the step does. If the step is shorter than the minimum, the person stays on
  duty at the station, with no seat, until it's up. That may be after the crew's shift has ended.
- Someone who is waiting out a call-out isn't used as a spare.
- The step's period is just the hours in the seat. Its overtime is the whole call-out, as one
  period, whose length plays no part in the order.
- Someone whose rest or leave rules out the whole call-out is passed over. It's never cut short or
  started earlier to fit.

### Hours and rest
- Rest is one minimum gap between any two duties, so nobody stays on straight after a shift, except
  by extension. There's no cap on hours in a week, or on days in a row.
- Someone whose own roster already breaks their rest isn't used, even as a spare. Their rest is
  measured from their whole shift, however short the vacancy is, and so is the gap that their
  explanation gives.
- Cover isn't pieced together, so a shift that covers only part of the vacancy rules a person out,
  unless it can be extended. To split the cover, ask about each part. Two shifts that meet aren't
  joined, unless the request puts them in one unbroken duty. Two spare shifts never are, so pass
  those as one period.
- Leave isn't work, so it needs no rest around it. It doesn't cancel a rostered shift, which still
  counts as work unless the desk takes the person off it.

### Explanations
- A call by moves with overtime says who would be on overtime and for how long, and names the person
  whose priority, hours or seniority decided its place.
- A call by extension says who would come in early or stay on, and by how long. Its place is
  explained as that of moves with overtime is.
- Someone with a shift that could be extended to the vacancy is judged on that duty. They're told of
  leave during it, or else of work that's too near it, or else that it's too long, with its length
  and the limit. A missing qualification comes after those, as it does for anyone.
- When the minimum lengthens a call-out, the call gives its length, and says that it's the
  agreement's minimum.
- Someone with no shift to use is judged on their call-out. They're told of work during the vacancy,
  or else of leave during the call-out, or else of work that's during it or too near it.
- "No backfill" means that no spare, extension or overtime could free the person within the limit.
- Someone who is skipped is only told that they come after a backfill if that call would work with
  them, and their own chain, in the backfill's place, and would still cover in the same way. So
  someone off duty is told of a seat that's filled on overtime, but not of one that a spare fills.
  The exception is someone who could be extended to fill a seat in a call by moves, and is in line
  for no other. They're told who has it, and that moves come before extensions.
- Someone who is skipped for their hours is told of work that overlaps them, if any does, and
  otherwise of the work that leaves them the least rest.
- Someone with leave during the vacancy is told of that, and not of any clash of hours.

### The sample desk
- It asks those who would move before it asks the backfill who is extended or on overtime. The offer
  counts against that one person, for just the hours of overtime, whatever they answer.
- It asks someone off duty for their whole call-out, and counts all of it as the offer.
- It gives the absent person leave for just the vacancy's hours, before it asks anyone. So that
  stands however the calls end, even if the answers stop. A refused request records nothing.
- It records each yes as an unbroken duty, which takes in the shift that the person helped from and
  any call-out. It never removes a spare shift.
