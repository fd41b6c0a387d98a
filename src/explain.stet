// Puts each person's place into words. Times are given as lengths, since only the desk knows its
// time zone.

import ./availability { Candidate, Clash, Reason, are_all_chosen }
import ./calls { Call, Skip, Start, Step, Way, is_known_call, is_known_step }
import ./chains { Chains, Freed, backfill_period, can_take }
import ./ranking { Rank, overtime_backfill, rank_of }
import ./request { Cover, Period, Place, Priority, Request }
import ./roster { Roster }
import ./rules

// Returns an explanation for each person, by their position.
pub fn explain_all(
  roster: Roster,
  candidates: [Candidate],
  chains: Chains,
  calls: [Call],
  skipped: [Skip],
) -> List<Text> {
  proved require are_all_chosen(roster.request, candidates)
  proved require chains.are_best(roster.request)
  proved require every call in calls { is_known_call(roster.request, call) }
  proved require every skip in skipped {
    rules.is_true_reason(roster.request, skip.person, skip.reason)
  }

  claim result.size == roster.request.people.size

  request = roster.request
  var explanations = List.filled(request.people.size, Text())
  for at, call in calls {
    explanations[call.person] = "{how_covered(request, call)} {why_placed(roster, calls, at)}"
  }

  first_calls = first_call_of_each(calls)
  backfills = Start.all.map(start => backfills_in(request, calls, start.way_with_moves))
  for skip in skipped {
    why = why_skipped(roster, candidates[skip.person], skip.reason)
    var text = "{name(request, skip.person)} {why}."
    if first_calls.get(skip.person) is some(call) {
      text.add(" Is wanted as a backfill, first in call {call + 1}.")
    } else if place_in_line(roster, chains, backfills, skip.person) is some(more) {
      text.add(" {more}")
    }

    explanations[skip.person] = text
  }

  explanations
}

fn name(request: Request, person: Size) -> Str {
  proved require person < request.people.size

  request.people[person].id
}

fn how_covered(request: Request, call: Call) -> Text {
  proved require is_known_call(request, call)

  who = name(request, call.person)
  last = call.steps.size - 1
  step = call.steps[last]
  match step.source {
    :spare(_) if step.overtime.is_empty() => "{who} is spare, qualified and rested."
    :spare(at) => "{who} has a spare shift, is qualified and rested, and can be asked to "
      + "{extension(request.people[step.person].spare_shifts[at], step)}."
    :kept_seat(place) =>
      "{who} has a seat on {request.crews[place.crew].id}, is qualified and rested, "
        + "and can be asked to {extension(request.crews[place.crew].shift, step)}."
    :off_duty => "{who} is off duty, qualified and rested, and can be offered overtime"
      + if lengthened_call_out(step) is some(minimum) { " for {minimum}." } else { "." }
    :seat(place) => {
      earlier = call.steps[..last].map(each => describe_step(request, each)).join(", and then ")
      "{who} can leave a seat on {request.crews[place.crew].id} once {earlier}."
    }
  }
}

fn describe_step(request: Request, step: Step) -> Text {
  proved require is_known_step(request, step)

  from = match step.source {
    :spare(_) if step.overtime.is_empty() => "spare"
    :spare(at) => "who would {extension(request.people[step.person].spare_shifts[at], step)}"
    :kept_seat(place) => "who would {extension(request.crews[place.crew].shift, step)}"
    :seat(place) => "from {request.crews[place.crew].id}"
    :off_duty =>
      "on overtime for {lengthened_call_out(step) else length(step.period.length().micros())}"
  }

  "{name(request, step.person)} ({from}) takes a seat on {request.crews[step.to.crew].id}"
}

// Says how long a call-out is and why, if it runs on after its step.
fn lengthened_call_out(step: Step) -> Text? {
  call_out = try step.overtime.first_where(period => period.end > step.period.end)
  "{length(call_out.length().micros())}, which is the agreement's minimum call-out"
}

// Says how a step runs outside a shift, such as "stay on for 2h".
fn extension(shift: Period, step: Step) -> Text {
  step.overtime
    .map(part => {
      extra = length(part.length().micros())
      if part.start < shift.start { "come in {extra} early" } else { "stay on for {extra}" }
    })
    .join(" and ")
}

// Says why a call comes after the one before it.
fn why_placed(roster: Roster, calls: [Call], at: Size) -> Text {
  proved require at < calls.size and every call in calls { is_known_call(roster.request, call) }

  request = roster.request
  call = calls[at]
  if at == 0 {
    if overtime_backfill(call) is some(step) {
      offered = rank_of(request, step.person, step.to).offered_micros
      return "Comes first, with {name(request, step.person)} having been offered {length(offered)} of overtime."
    }

    offered = rank_of(request, call.person, roster.vacant).offered_micros
    return "Comes first, having been offered {length(offered)} of overtime."
  }

  previous = calls[at - 1]
  why = if previous.way != call.way {
    why_way_is_ahead(previous.way, call.way)
  } else if previous.steps.size != call.steps.size {
    fewer_moves
  } else if why_overtime_is_ahead(request, previous, call) is some(because) {
    because
  } else {
    why_ahead(request, previous.person, roster.vacant, rank_of(request, call.person, roster.vacant))
  }

  "Comes after {name(request, previous.person)}, {why}."
}

const fewer_moves = "who can get there with fewer moves"

fn why_way_is_ahead(ahead: Way, behind: Way) -> Text {
  "as {plural(ahead)} come before {plural(behind)}"
}

table plural(way: Way) -> Str {
  :spare               => "spare staff"
  :moves               => "moves"
  :extension           => "extensions"
  :overtime            => "offers of overtime"
  :moves_with_overtime => "moves with overtime"
}

// Returns none unless the backfills who would work the calls' overtime decide between them. Even
// the same person can, since their priorities are judged for each call's seat.
fn why_overtime_is_ahead(request: Request, ahead: Call, behind: Call) -> Text? {
  proved require is_known_call(request, ahead) and is_known_call(request, behind)

  first = try overtime_backfill(ahead)
  second = try overtime_backfill(behind)
  second_rank = rank_of(request, second.person, second.to)
  if rank_of(request, first.person, first.to) == second_rank { return none }

  rather = if first.person == second.person {
    "on {request.crews[first.to.crew].id} rather than {request.crews[second.to.crew].id}"
  } else {
    "rather than {name(request, second.person)}"
  }

  "as that call's overtime is for {name(request, first.person)} ({rather}), "
    + why_ahead(request, first.person, first.to, second_rank)
}

// Names the first thing that puts a person, in a seat, ahead of a second rank.
fn why_ahead(request: Request, ahead: Size, place: Place, second: Rank) -> Text {
  proved require ahead < request.people.size and rules.is_seat(request, place)
  proved require second.misses.size == request.agreement.priorities.size

  first = rank_of(request, ahead, place)
  for at, priority in request.agreement.priorities {
    if first.misses[at] == second.misses[at] { continue }

    return match priority {
      :same_station => "who has priority for being based at {request.crews[place.crew].station}"
      :group(group) => "who has priority for being in the group {group}"
    }
  }

  offered = length(first.offered_micros)
  if first.offered_micros != second.offered_micros {
    "who has been offered less overtime ({offered} against {length(second.offered_micros)})"
  } else if first.senior_since != second.senior_since {
    "who has been offered the same overtime ({offered}) and is more senior"
  } else {
    "who ties on overtime offered ({offered}) and on seniority, and has the lower id"
  }
}

fn why_skipped(roster: Roster, candidate: Candidate, reason: Reason) -> Text {
  proved require if reason is :crew_short {
    candidate.source is :seat(place) and rules.is_seat(roster.request, place)
  }

  request = roster.request
  vacancy = request.vacancy.period
  rest = "the {length(request.agreement.min_rest.micros())} of rest that the agreement requires"
  is_off_duty = candidate.source is :off_duty
  match reason {
    :absent => "is the one who is absent"
    :declined => "has already said no, or couldn't be reached"
    :partial_shift(_) => "has a shift that covers only part of the vacancy"
    :already_working(clash) if clash.work.overlaps(vacancy) => "has other work at the same time"
    :already_working(_) if is_off_duty => "has other work during their call-out"
    :already_working(_) => "has other work during their shift"
    :rest_before(clash) => "finishes work {length((clash.hours.start - clash.work.end).micros())} "
      + "before {name_hours(vacancy, is_off_duty, clash)}, "
      + "and wouldn't get {rest} before going on duty"
    :rest_after(clash) =>
      "starts work again {length((clash.work.start - clash.hours.end).micros())} "
        + "after {name_hours(vacancy, is_off_duty, clash)}, "
        + "and wouldn't get {rest} after coming off duty"
    :on_leave(leave) if leave.overlaps(vacancy) => "is on leave during the vacancy"
    :on_leave(_) if is_off_duty => "is on leave during their call-out"
    :on_leave(_) => "is on leave during the shift that would be extended"
    :too_long(duty) => "would have an extended duty that's too long for the agreement "
      + "({length(duty.length().micros())} against "
      + "{length(request.agreement.max_extended_duty.micros())})"
    :unqualified(need) => "lacks the qualification {need}, which the vacant seat needs"
    :crew_short => {
      :seat(place) = candidate.source else panic("only a seat's holder is skipped as crew short")
      "{why_not_lent(roster, place)} at some point before its shift ends, so can't be moved"
    }
    :no_backfill => "can't be moved, as there's no backfill within the agreement's limit of "
      + request.agreement.max_moves.with_noun("move", "moves")
      + ", leaving aside anyone who could take the vacant seat"
  }
}

// A crew that relies on cover lends nobody, even if everyone who is covering is there. The vacant
// crew is short anyway, so that's never what stops one of its members.
fn why_not_lent(roster: Roster, place: Place) -> Str {
  proved require rules.is_seat(roster.request, place)

  if place.crew == roster.vacant.crew { return "will be away from their own seat" }

  period = backfill_period(roster.request, place)
  seats = roster.request.crews[place.crew].seats
  covers = seats.flat_map(seat => seat.covers).filter(cover => cover.period.overlaps(period))
  if covers.is_empty() or covers.any(cover => is_away_from(roster, cover, period)) {
    "is on a crew that's short of a qualified member"
  } else {
    "is on a crew that would be short without cover"
  }
}

fn is_away_from(roster: Roster, cover: Cover, period: Period) -> Bool {
  roster.positions.get(cover.person) is some(person)
    and roster.request.people[person].leave.any(leave => {
      leave.overlaps(cover.period) and leave.overlaps(period)
    })
}

// Rest is measured from a person's shift or call-out, which may be longer than the vacancy.
fn name_hours(vacancy: Period, is_off_duty: Bool, clash: Clash) -> Str {
  if clash.is_extended { return "their extended duty" }
  if clash.hours == vacancy { return "the vacancy" }
  if not is_off_duty { return "their shift" }

  // The minimum only moves a call-out's end.
  if clash.work.end <= vacancy.start { "the vacancy" } else { "their call-out" }
}

// Returns the first call that each person has a step in.
fn first_call_of_each(calls: [Call]) -> Map<Size, Size> {
  var first_calls = Map<Size, Size>()
  for at, call in calls {
    for step in call.steps {
      if not first_calls.has(step.person) { first_calls[step.person] = at }
    }
  }

  first_calls
}

// Who was chosen to fill a seat, in the first call of one way that needs it, which is the shortest.
data Backfill {
  person: Size,
  place: Place,
  moves: Size,        // How many it takes to free them.
  later_moves: Size,  // How many the call makes once they're in the seat.
}

fn backfills_in(request: Request, calls: [Call], way: Way) -> List<Backfill> {
  proved require every call in calls { is_known_call(request, call) }
  claim are_known_backfills(request, result)

  var backfills = Map<Place, Backfill>()
  for call in calls {
    if call.way != way { continue }

    for moves, step in call.steps[..call.steps.size - 1] {
      if not backfills.has(step.to) {
        later_moves = call.steps.size - 1 - moves
        backfills[step.to] = Backfill { person: step.person, place: step.to, moves, later_moves }
      }
    }
  }

  backfills.values()
}

// Says whom a person comes after as a backfill, if they're in no call but could have been. The
// backfills are given for each start, and a person is only compared with those from their own.
fn place_in_line(
  roster: Roster,
  chains: Chains,
  backfills: [List<Backfill>],
  person: Size,
) -> Text? {
  proved require chains.are_best(roster.request)
  proved require backfills.size == Start.all.size
  proved require every each in backfills { are_known_backfills(roster.request, each) }

  request = roster.request
  for start in Start.all {
    free = chains.get(start, person) else continue
    ahead = first_replaceable(roster, start, free, backfills[Int(start)]) else continue
    why = if ahead.moves < free.steps.size {
      fewer_moves
    } else {
      why_ahead(request, ahead.person, ahead.place, rank_of(request, person, ahead.place))
    }

    return comes_after(request, ahead, why)
  }

  // The one exception is someone who could be extended to fill a seat in a call by moves. That call
  // covers in a different way, so they're told that it's the way which put them behind.
  extended = try chains.get(:extension, person)
  if not extended.steps.is_empty() { return none }

  ahead = try first_replaceable(roster, :extension, extended, backfills[Int(Start.spare)])
  comes_after(request, ahead, why_way_is_ahead(:moves, :extension))
}

// Finds a backfill whose call would still work with this person, and their chain from this start.
fn first_replaceable(
  roster: Roster,
  start: Start,
  free: Freed,
  backfills: [Backfill],
) -> Backfill? {
  proved require are_known_backfills(roster.request, backfills)
    and free.candidate.person < roster.request.people.size

  request = roster.request
  backfills.first_where(backfill => {
    place = backfill.place
    can_take(roster, start, free.candidate, place, backfill_period(request, place))
      and free.steps.size + backfill.later_moves <= request.agreement.max_moves
      // Nobody can replace the person who has to move in order to free them.
      and not free.steps.any(step => step.to == place)
  })
}

fn comes_after(request: Request, backfill: Backfill, why: Str) -> Text {
  proved require backfill.person < request.people.size and rules.is_seat(request, backfill.place)

  "As a backfill on {request.crews[backfill.place.crew].id}, "
    + "comes after {name(request, backfill.person)}, {why}."
}

// Writes a number of microseconds as "12h" or "7h 30m". Nothing is rounded away.
fn length(micros: i128) -> Text {
  minutes = micros / 60_000_000
  seconds = 1us * Int(micros % 60_000_000)
  var text = "{minutes / 60}h"
  if minutes % 60 != 0 { text.add(" {minutes % 60}m") }
  if seconds != 0s { text.add(" {seconds}") }
  text
}

// ---- For the proofs: every person and seat that's named is in the request ----

spec fn are_known_backfills(request: Request, backfills: [Backfill]) -> Bool {
  every backfill in backfills {
    rules.is_seat(request, backfill.place) and backfill.person < request.people.size
  }
}
