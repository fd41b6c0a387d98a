# Notes

## Open questions
SPEC.md is a brief, so these were decided without the owner. Check them against the staff agreement.

- **What are "the agreement's priorities"?** Here the order spare staff, moves, overtime is fixed.
  The priorities are an ordered list of preferences within each of those, such as "part-timers" and
  then "the same station". People are equally eligible if they'd cover in the same way, by the same
  number of moves, and meet the same priorities.
- **May a chain of moves end in overtime?** Here it always ends with someone spare.
- **May a crew that's already short lend someone?** Here it may not, since it would be left without a
  qualified crew. So two half crews are never merged.
- **May someone stay on straight after a shift?** Here that breaks their rest, which is one minimum
  gap between any two periods of work. There's no cap on hours in a week, since the brief names none.
- **Does distance between stations matter?** No travel times come in, so any crew in the request may
  lend to any other. Nobody leaves a seat until their backfill has arrived, so the only ambulance
  that waits for someone on the road is the one that was short already.

## Rules that must always hold
1. No proposed move leaves another ambulance without a qualified crew.
2. Nobody is offered work that breaks their rest before or after it, or is put in two places at once.
3. Nobody is offered a seat that they aren't qualified for, or is called while sick, on leave or
   after saying no.
4. Spare staff come before moves, and moves before overtime. Among equally eligible people, the one
   with the fewest overtime hours offered comes first, with seniority breaking ties.
5. Nobody is passed over without a true reason: each person is either on the call list or on the
   list of those skipped, once. Every name and number in their explanation is true.
6. If there's a safe way to cover the vacancy, the list has one.

## Other rules
- Someone on duty is only moved within their rostered hours, so a move never makes overtime.
- A backfill holds the seat from the start of the vacancy to the end of that crew's shift, so the
  ambulance never waits for its own member to come back.
- The vacant crew's own members may change seats, which counts as a move.
- Each person gets one chain: the shortest. Of those who could fill a seat in it, the one who ranks
  first for that seat's station is chosen.
- Someone who could take the vacant seat is never used as a backfill, as that would move more people
  for nothing.
- Someone who is skipped is only told that they come after a backfill if that call would work with
  them, and their own chain, in the backfill's place.
- The rest of someone on duty is measured from their whole shift, even if the vacancy is shorter,
  and so is the gap that their explanation gives.
- Someone who is skipped for their hours is told of work that overlaps them, if any does, and
  otherwise of the work that leaves them the least rest.
- A shift that covers only part of the vacancy rules a person out. To split the cover, ask about
  each part. Two shifts that meet aren't joined, so pass unbroken duty as one period.
- Leave isn't work, so it needs no rest around it. Someone with leave during the vacancy is told of
  that, and not of any clash of hours.
- A blank station means none, so it gives nobody priority for being at the same station.
- If seniority ties too, the lower id comes first.
