# Notes

## Open questions
SPEC.md is a brief, so these were decided without the owner. Check them against the staff agreement.

- **What are "the agreement's priorities"?** Here the order spare staff, moves, overtime is fixed.
  The priorities are an ordered list of preferences within each of those, such as "part-timers" and
  then "the same station". People are equally eligible if they'd cover in the same way, by the same
  number of moves, and meet the same priorities.
- **May a chain of moves end in overtime?** Here it always ends with someone spare. So the list can
  be empty while an off-duty EMT on overtime could free a paramedic.
- **May a crew that's already short lend someone?** Here it may not, since it would be left without a
  qualified crew. That goes for one that will be short later in its shift, too. Two half crews are
  never merged.
- **May someone stay on straight after a shift?** Here that breaks their rest, which is one minimum
  gap between any two periods of work. There's no cap on hours in a week, since the brief names none,
  so someone can be offered a 21st day in a row.
- **Does distance between stations matter?** No travel times come in, so any crew in the request may
  lend to any other. Nobody leaves a seat until their backfill has arrived, so the only ambulance
  that waits for someone on the road is the one that was short already.
- **Must a backfill stay to the end of the shift?** Here they hold the seat from the start of the
  vacancy to the end of that crew's shift, so the ambulance never waits for its own member to come
  back. A spare who goes home at 15:00 then can't free anyone on until 19:00, even for 07:00 to 09:00.
- **May someone be used whose own roster already breaks their rest?** Here they may not, even as a
  spare who is on duty anyway. Their rest is measured from their whole shift, however short the
  vacancy is, and so is the gap that their explanation gives.
- **May cover be pieced together?** Here a shift that covers only part of the vacancy rules a person
  out, so a spare who is there for 11 of its 12 hours loses to overtime. To split the cover, ask about
  each part. Two shifts that meet aren't joined, so pass unbroken duty as one period.
- **Does leave cancel a rostered shift?** Here the shift still counts as work. Someone who was off sick
  last night is skipped for want of rest, unless the desk takes them off that shift.
- **Should a seat be able to change hands partway through a shift?** Here it has one holder. After
  cover for part of a shift, the crews concerned lend nobody for those hours, and those who moved
  aren't used again on that shift. That's safe, but can send a second vacancy to overtime sooner.

## Rules that must always hold
1. No proposed move leaves another ambulance without a qualified crew.
2. Nobody is offered work that breaks their rest before or after it, or is put in two places at once.
3. Nobody is offered a seat that they aren't qualified for, or is called while sick, on leave or
   after saying no.
4. Spare staff come before moves, and moves before overtime. Among equally eligible people, the one
   with the fewest overtime hours offered comes first, with seniority breaking ties.
5. Nobody is passed over without a true reason: each person is either on the call list or on the
   list of those skipped, once. Every name and number in their explanation is true.
6. If there's a safe way to cover the vacancy, the list has one.

## Other rules
- Someone on duty is only moved within their rostered hours, so a move never makes overtime.
- The vacant crew's own members may change seats, which counts as a move.
- Each person gets one chain: the shortest. Of those who could fill a seat in it, the one who ranks
  first for that seat's station is chosen.
- Someone who could take the vacant seat is never used as a backfill, as that would move more people
  for nothing.
- Someone who is skipped is only told that they come after a backfill if that call would work with
  them, and their own chain, in the backfill's place.
- Someone who is skipped for their hours is told of work that overlaps them, if any does, and
  otherwise of the work that leaves them the least rest.
- Leave isn't work, so it needs no rest around it. Someone with leave during the vacancy is told of
  that, and not of any clash of hours.
- A blank station means none, so it gives nobody priority for being at the same station.
- If seniority ties too, the lower id comes first.
