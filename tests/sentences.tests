// Checks every word of the explanations on drawn districts. Each name, length and call number is
// worked out again by the model, which must call nothing of the library's.

import ../relief { call_order }
import ../src/availability { Reason }
import ../src/request { Period, Person, Request }
import ./districts { Kind, district }
import ./model {
  Move, best_chain, chains_for, duties, expected_calls, has_extension, has_overtime,
  has_no_shift_to_use, hours_in, may_leave, person_of, standing, vacant, way_of,
}

// A call's moves, in the order that they're carried out.
type Chain = List<Move>

fn crew_of(request: Request, move: Move) -> Text { request.crews[move.to.0].id }

// Returns the shift that a move extends, and what its person is asked to do.
fn extension(request: Request, move: Move) -> (Text, Text) {
  all = duties(request, person_of(request, move))
  shift =
    all.first_where(duty => duty.extended(request, move.hours) is not none) else panic("no shift")
  early = move.hours.count(at => shift.hours.all(own => at < own))
  late = move.hours.count(at => shift.hours.all(own => at > own))
  asked = match (early, late) {
    (0, _) => "stay on for {late}h"
    (_, 0) => "come in {early}h early"
    else => "come in {early}h early and stay on for {late}h"
  }

  (
    if shift.seat is some(seat) { "a seat on {request.crews[seat.0].id}" } else { "a spare shift" },
    asked,
  )
}

fn overtime_length(move: Move) -> Text {
  why = if move.extra == move.hours { "" } else { ", which is the agreement's minimum call-out" }
  "{move.extra.size}h{why}"
}

fn how_covered(request: Request, chain: Chain) -> Text {
  if way_of(chain) == 0 { return "is spare, qualified and rested" }
  if chain.size == 1 and has_extension(chain) {
    (shift, asked) = extension(request, chain[0])
    return "has {shift}, is qualified and rested, and can be asked to {asked}"
  }

  if chain.size == 1 {
    how_long = if chain[0].extra == chain[0].hours {
      ""
    } else {
      " for {overtime_length(chain[0])}"
    }

    return "is off duty, qualified and rested, and can be offered overtime{how_long}"
  }

  var parts = List<Text>(), filled = ""
  for at, move in chain[..chain.size - 1] {
    first = if move.is_overtime { "on overtime for {overtime_length(move)}" } else { "spare" }
    unextended = if at == 0 { first } else { "from {filled}" }
    from = if has_extension([move]) { "who would {extension(request, move).1}" } else { unextended }
    filled = crew_of(request, move)
    parts.push("{move.who} ({from}) takes a seat on {filled}")
  }

  "can leave a seat on {filled} once {parts.join(", and then ")}"
}

// Says why the last person in one chain comes before the last in another, and expects that they do.
fn why_ahead(request: Request, first: Chain, second: Chain) -> Text {
  if first.size != second.size {
    expect first.size < second.size
    return "who can get there with fewer moves"
  }

  move = first[first.size - 1]
  ahead = standing(request, move)
  behind = standing(request, second[second.size - 1])
  expect ahead < behind
  for at, priority in request.agreement.priorities {
    if ahead.0[at] == behind.0[at] { continue }
    if priority is :group(name) { return "who has priority for being in the group {name}" }
    return "who has priority for being based at {request.crews[move.to.0].station}"
  }

  if ahead.1 < behind.1 {
    return "who has been offered less overtime ({ahead.1}h against {behind.1}h)"
  }

  if ahead.2 < behind.2 {
    return "who has been offered the same overtime ({ahead.1}h) and is more senior"
  }

  "who ties on overtime offered ({ahead.1}h) and on seniority, and has the lower id"
}

fn why_overtime_is_ahead(request: Request, first: Move, second: Move) -> Text {
  seats = "on {crew_of(request, first)} rather than {crew_of(request, second)}"
  rather = if first.who == second.who { seats } else { "rather than {second.who}" }
  "as that call's overtime is for {first.who} ({rather}), {why_ahead(request, [first], [second])}"
}

fn why_placed(request: Request, calls: [Chain], at: Int) -> Text {
  call = calls[at]
  if at == 0 and call.size > 1 and not call[0].extra.is_empty() {
    offered = standing(request, call[0]).1
    return "Comes first, with {call[0].who} having been offered {offered}h of overtime."
  }

  if at == 0 {
    return "Comes first, having been offered {standing(request, call[call.size - 1]).1}h of overtime."
  }

  previous = calls[at - 1]
  why = match (way_of(previous), way_of(call)) {
    (0, 1) => "as spare staff come before moves"
    (0, 2) => "as spare staff come before extensions"
    (1, 2) => "as moves come before extensions"
    (0, 3) => "as spare staff come before offers of overtime"
    (1, 3) => "as moves come before offers of overtime"
    (2, 3) => "as extensions come before offers of overtime"
    (0, 4) => "as spare staff come before moves with overtime"
    (1, 4) => "as moves come before moves with overtime"
    (2, 4) => "as extensions come before moves with overtime"
    (3, 4) => "as offers of overtime come before moves with overtime"
    (2, 2) | (4, 4)
      if previous.size == call.size
        and call.size > 1
        and standing(request, previous[0]) != standing(request, call[0]) =>
          why_overtime_is_ahead(request, previous[0], call[0])
    else => why_ahead(request, previous, call)
  }

  "Comes after {previous[previous.size - 1].who}, {why}."
}

fn why_not_lent(request: Request, person: Person) -> Text {
  first_hour = hours_in(request.vacancy.period)[0]
  duty = duties(request, person)
    .first_where(each => each.seat is not none and each.hours.has(first_hour))
  seat = duty?.seat else panic("no seat")
  if seat.0 == vacant(request).0 { return "will be away from their own seat" }

  var has_cover = false, is_cover_away = false
  for cover in request.crews[seat.0].seats.flat_map(each => each.covers) {
    who = request.people.first_where(each => each.id == cover.person) else panic("unknown person")
    for at in hours_in(cover.period).filter(each => each >= first_hour) {
      has_cover = true
      if who.leave.flat_map(hours_in).has(at) { is_cover_away = true }
    }
  }

  if has_cover and not is_cover_away { return "is on a crew that would be short without cover" }
  "is on a crew that's short of a qualified member"
}

// The model's own test checks that the reason is true, so this only has to put it into words.
fn why_skipped(request: Request, person: Person, reason: Reason) -> Text {
  is_off_duty = has_no_shift_to_use(request, person)
  vacancy = request.vacancy.period
  rest = request.agreement.min_rest / 1h
  too_little = "wouldn't get the {rest}h of rest that the agreement requires"
  match reason {
    :absent => "is the one who is absent"
    :declined => "has already said no, or couldn't be reached"
    :partial_shift(_) => "has a shift that covers only part of the vacancy"
    :already_working(clash) => if hours_in(clash.work).any(at => hours_in(vacancy).has(at)) {
      "has other work at the same time"
    } else if is_off_duty {
      "has other work during their call-out"
    } else {
      "has other work during their shift"
    }
    :rest_before(clash) | :rest_after(clash) => {
      is_before = clash.work.start < clash.hours.start
      (first, second) = if is_before {
        (clash.work, clash.hours)
      } else {
        (clash.hours, clash.work)
      }

      gap = hours_in(Period { start: first.end, end: second.start }).size
      expect gap < rest

      own = if is_off_duty { "their call-out" } else { "their shift" }
      unextended = if clash.hours == vacancy or (is_off_duty and is_before) {
        "the vacancy"
      } else {
        own
      }

      what = if clash.is_extended { "their extended duty" } else { unextended }
      if is_before {
        "finishes work {gap}h before {what}, and {too_little} before going on duty"
      } else {
        "starts work again {gap}h after {what}, and {too_little} after coming off duty"
      }
    }
    :on_leave(leave) => if hours_in(leave).any(at => hours_in(vacancy).has(at)) {
      "is on leave during the vacancy"
    } else if is_off_duty {
      "is on leave during their call-out"
    } else {
      "is on leave during the shift that would be extended"
    }
    :too_long(duty) => "would have an extended duty that's too long for the agreement "
      + "({hours_in(duty).size}h against {request.agreement.max_extended_duty / 1h}h)"
    :unqualified(need) => "lacks the qualification {need}, which the vacant seat needs"
    :crew_short =>
      "{why_not_lent(request, person)} at some point before its shift ends, so can't be moved"
    :no_backfill => {
      limit = request.agreement.max_moves
      moves = if limit == 1 { "1 move" } else { "{limit} moves" }
      "can't be moved, as there's no backfill within the agreement's limit of {moves}, "
        + "leaving aside anyone who could take the vacant seat"
    }
  }
}

fn is_allowed(request: Request, call: Chain) -> Bool {
  call.size - 1 <= request.agreement.max_moves
    and Set.of(call.map(move => move.who)).size == call.size
}

// Says which call first wants a skipped person, or else who has their place in the first call that
// would work in the same way with them in it, or else in the first by moves that would if they were
// extended.
fn as_backfill(request: Request, calls: [Chain], person: Person) -> Text {
  if calls.find_where(call => call.any(move => move.who == person.id)) is some(at) {
    return " Is wanted as a backfill, first in call {at + 1}."
  }

  for call in calls {
    for at, move in call[..call.size - 1] {
      chains = chains_for(request, person, move.to, move.hours, []).filter(
        chain => has_overtime(chain) == has_overtime(call)
          and has_extension(chain) == has_extension(call)
      )
      own = (best_chain(request, chains) else continue).reversed()
      if not is_allowed(request, own + call[at + 1..]) { continue }

      why = why_ahead(request, call[..=at], own)
      return " As a backfill on {crew_of(request, move)}, comes after {move.who}, {why}."
    }
  }

  for call in calls.filter(each => way_of(each) == 1) {
    for at, move in call[..call.size - 1] {
      [own] = chains_for(request, person, move.to, move.hours, []) else continue
      if own.size > 1 or not has_extension(own) { continue }

      expect is_allowed(request, own + call[at + 1..])
      return " As a backfill on {crew_of(request, move)}, comes after {move.who}, "
        + "as moves come before extensions."
    }
  }

  ""
}

// Tests what a skip's words say of the roster, without looking at the reason that they stand for.
fn is_so(request: Request, person: Person, said: Str) -> Bool {
  vacancy = hours_in(request.vacancy.period)
  all = duties(request, person)
  covered = all.map(duty => vacancy.count(at => duty.hours.has(at)))
  if said.contains("shift that covers only part") { return covered.any(n => 0 < n < vacancy.size) }
  if said.contains("work at the same time") { return covered.any(n => n > 0) }
  if said.contains("short of a qualified member") {
    return all.any(duty => {
      remaining = duty.hours.filter(at => at >= vacancy[0])
      meant = if said.contains("at some point") { remaining[..] } else { vacancy[..1] }
      duty.seat is some(seat) and not may_leave(request, person, seat, meant)
    })
  }

  true
}

// Returns the explanations, once they've been checked.
fn check_sentences(request: Request) -> List<Text> {
  order = call_order(request)
  calls = expected_calls(request).map(chain => chain.reversed())
  for at, call in calls {
    who = call[call.size - 1].who
    expect order.explanations[order.calls[at].person]
      == "{who} {how_covered(request, call)}. {why_placed(request, calls, at)}"
  }

  for skip in order.skipped {
    person = request.people[skip.person]
    expect is_so(request, person, order.explanations[skip.person])
    expect order.explanations[skip.person]
      == "{person.id} {why_skipped(request, person, skip.reason)}.{as_backfill(request, calls, person)}"
  }

  expect order.explanations.size == calls.size + order.skipped.size
  order.explanations
}

test "any district's explanations are true" (seed: u64) {
  for kind in Kind.all { _ = check_sentences(district(kind, seed)) }
}

const phrases: List<Text> = [
  "and then",
  "spare staff come before moves.",
  "spare staff come before offers",
  "as moves come before offers",
  "spare staff come before moves with",
  "as moves come before moves with",
  "offers of overtime come before",
  "on overtime for",
  "Comes first, with",
  "(rather than",
  "(on M",
  "fewer moves",
  "in the group",
  "based at",
  "less overtime",
  "more senior",
  "lower id",
  "is absent",
  "said no",
  "only part",
  "same time",
  "during their shift",
  "before the vacancy",
  "before their shift",
  "after the vacancy",
  "after their shift",
  "on leave",
  "lacks",
  "short of a",
  "short without cover",
  "their own seat",
  "of 1 move,",
  "of 2 moves",
  "in call 1",
  "in call 3",
  "As a backfill",
  "spare staff come before extensions",
  "moves come before extensions",
  "extensions come before offers",
  "extensions come before moves with",
  "has a spare shift",
  "has a seat on",
  "asked to stay on",
  "(who would stay on",
  "(who would come in",
  "early.",
  "early and stay on",
  "before their extended duty",
  "after their extended duty",
  "that would be extended",
  "too long",
  "work during their call-out",
  "leave during their call-out",
  "after their call-out",
  "minimum call-out.",
  "minimum call-out)",
]

test "every kind of sentence is checked" {
  set_time_limit(120s)
  var said = List<Text>()
  for seed in 0..5_000 {
    for kind in Kind.all { said.extend(check_sentences(district(kind, u64(seed)))) }
  }

  expect phrases.filter(phrase => said.count(text => text.contains(phrase)) < 10) == []
}
