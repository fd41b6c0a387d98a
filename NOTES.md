# Notes

## Open questions
- **In a chain of two or more moves, does the mover or the person on overtime choose the route?**
  Here each seat goes to whoever ranks first for it, working back from the vacancy, so the mover
  does. If Cal or Dan could replace Ben and Cal ranks first, the overtime goes to whoever is first
  for Cal's seat. That's so even if someone who could only fill Dan's has been offered less.

## Rules that must always hold
1. No proposed move leaves another ambulance without a qualified crew, whether the backfill is spare
   or on overtime.
2. Nobody is offered work that breaks their rest before or after it, or is put in two places at
   once. For a backfill on overtime, that's all of the hours that they're offered.
3. Nobody is offered a seat that they aren't qualified for, or is called while sick, on leave or
   after saying no.
4. The order is spare staff, moves, overtime, and then moves with overtime. Among equally eligible
   people, the one with the fewest overtime hours offered comes first, with seniority breaking ties.
   That goes for overtime as a backfill too.
5. Nobody is passed over without a true reason: each person is either on the call list or on the
   list of those skipped, once. Every name and number in their explanation is true.
6. If there's a safe way to cover the vacancy, including moves with overtime, the list has one.

## Other rules
### The order
- The agreement's priorities are an ordered list of preferences within each way, such as
  "part-timers" and then "the same station". People are equally eligible if they'd cover in the same
  way, by the same number of moves, and meet the same priorities.
- Moves with overtime go by fewest moves, then by the person on overtime, whose priorities are
  judged for the seat that they'd fill, and only then by whoever takes the vacant seat.
- A blank station means none, so it gives nobody priority for being at the same station.
- If seniority ties too, the lower id comes first.

### Chains
- A chain's first step is taken by a spare, or by someone off duty on overtime. Everyone else in it
  is moved within their rostered hours. The limit on moves counts only those who leave a seat.
- Each person gets one chain: their shortest from a spare, if that's within the limit, and otherwise
  their shortest with overtime. Of those who could fill a seat in it, the one who ranks first for
  that seat's station is chosen.
- Someone who could take the vacant seat is never used as a backfill, as that would move more people
  for nothing.
- A backfill holds the seat from the start of the vacancy to the end of that crew's shift, so the
  ambulance never waits for its own member to come back. Overtime is offered for just those hours. A
  spare who goes home at 15:00 can't free anyone on until 19:00, even for 07:00 to 09:00.
- A crew that's short, or will be later in its shift, lends nobody. Two half crews are never merged.
- The vacant crew's own members may change seats, which counts as a move.
- Distance doesn't count, so any crew in the request may lend to any other. Nobody leaves a seat
  until their backfill has arrived.
- A seat has one holder for its whole shift. After cover for part of a shift, the crews concerned
  lend nobody for those hours, and those who moved aren't used again on that shift.

### Hours and rest
- Rest is one minimum gap between any two periods of work, so nobody stays on straight after a
  shift. There's no cap on hours in a week, or on days in a row.
- Someone whose own roster already breaks their rest isn't used, even as a spare. Their rest is
  measured from their whole shift, however short the vacancy is, and so is the gap that their
  explanation gives.
- Cover isn't pieced together, so a shift that covers only part of the vacancy rules a person out.
  To split the cover, ask about each part. Two shifts that meet aren't joined, so pass unbroken duty
  as one period.
- Leave isn't work, so it needs no rest around it. It doesn't cancel a rostered shift, which still
  counts as work unless the desk takes the person off it.

### Explanations
- A call by moves with overtime says who would be on overtime and for how long, and names the person
  whose priority, hours or seniority decided its place.
- "No backfill" means that neither a spare nor overtime could free the person within the limit.
- Someone who is skipped is only told that they come after a backfill if that call would work with
  them, and their own chain, in the backfill's place, and would still cover in the same way. So
  someone off duty is told of a seat that's filled on overtime, but not of one that a spare fills.
- Someone who is skipped for their hours is told of work that overlaps them, if any does, and
  otherwise of the work that leaves them the least rest.
- Someone with leave during the vacancy is told of that, and not of any clash of hours.

### The sample desk
- It asks those who would move before it offers overtime as a backfill. The offer counts against
  that one person, for the hours offered, whatever they answer.
