// Why an answer that keeps the other rules can't miss a safe way to cover the vacancy. This is
// about the rules alone, so it also shows that leaving some backfills aside costs nothing.

import ./availability { Reason }
import ./calls { Call, Skip, Start, Step }
import ./request { Place, Request }
import ./rules

pub proof fn no_cover_is_missed(request: Request, calls: [Call], skipped: [Skip], other: Call) {
  require rules.makes_sense(request) and rules.is_sound(request, other)
  require every person in 0..request.people.size { is_listed(calls, skipped, person) }

  require every call in calls {
    rules.is_sound(request, call) and rules.has_best_chain(request, call)
  }

  require every skip in skipped { rules.is_true_reason(request, skip.person, skip.reason) }
  claim any call in calls { rules.is_as_direct(call, other) }

  // The first person in the chain who fits the vacant seat could go straight there.
  spec steps = other.steps
  spec start = rules.start_of(request, steps[0])
  prove rules.fits_vacant_seat(request, steps[steps.size - 1].person)  // So there is one.
  if steps.find_where(step => rules.fits_vacant_seat(request, step.person)) is some(at) {
    spec step = steps[at]
    prove is_listed(calls, skipped, step.person)
    prove every earlier in 0..at { steps[..at][..earlier] == steps[..earlier] }
    prove could_cover(request, start, steps[..at], step)
    if skipped.first_where(skip => skip.person == step.person) is some(skip) {
      has_no_reason(request, start, steps[..at], step, skip.reason)
    } else if calls.first_where(call => call.person == step.person) is some(call) {
      is_called_directly(request, start, steps[..at], step, call)
      prove (start is :overtime) == (other.way is :overtime | :moves_with_overtime)
      prove (start is :extension) == (other.way is :extension)
      prove rules.is_as_direct(call, other)
    }
  }
}

pub proof fn no_spare_is_missed(
  request: Request,
  calls: [Call],
  skipped: [Skip],
  person: Size,
  at: Size,
) {
  require rules.makes_sense(request) and rules.is_free_spare(request, person, at)
  require is_listed(calls, skipped, person)
  require every call in calls { rules.is_sound(request, call) }
  require every skip in skipped { rules.is_true_reason(request, skip.person, skip.reason) }
  claim any call in calls { call.person == person and call.way is :spare }
}

spec fn is_listed(calls: [Call], skipped: [Skip], person: Int) -> Bool {
  calls.count(call => call.person == person) + skipped.count(skip => skip.person == person) == 1
}

// After the earlier steps, the last one's person could take the vacant seat.
spec fn could_cover(request: Request, start: Start, earlier: [Step], last: Step) -> Bool {
  rules.is_safe_step(request, last)
    and rules.fits_vacant_seat(request, last.person)
    and earlier.size <= request.agreement.max_moves
    and rules.is_rested(request, last.person, last.source, request.vacancy.period)
    and if last.source is :seat(place) {
      rules.is_backfill_chain(request, start, earlier, place)
    } else {
      earlier.size == 0 and rules.start_of(request, last) == start
    }
}

// Every reason for a skip would be false of someone who could cover.
proof fn has_no_reason(
  request: Request,
  start: Start,
  earlier: [Step],
  last: Step,
  reason: Reason,
) {
  require rules.makes_sense(request) and could_cover(request, start, earlier, last)
  claim not rules.is_true_reason(request, last.person, reason)

  // These settle most reasons at once, which keeps the proof quick.
  prove not rules.is_never_rested(request, last.person) and not rules.is_away(request, last.person)
}

// Their own call only needs overtime or an extension if this chain does. It's no longer, unless it
// has a better start.
proof fn is_called_directly(
  request: Request,
  start: Start,
  earlier: [Step],
  last: Step,
  call: Call,
) {
  require rules.makes_sense(request) and could_cover(request, start, earlier, last)
  require call.person == last.person
    and rules.is_sound(request, call)
    and rules.has_best_chain(request, call)
  claim call.steps.size <= earlier.size + 1
    or (start is :overtime and call.way is :moves | :extension and last.source is :seat(_))
    or (start is :extension and call.way is :moves)
  claim if call.way is :extension { start is not :spare }
  claim if call.way is :overtime | :moves_with_overtime { start is :overtime }
  claim if call.way is :moves_with_overtime { last.source is :seat(_) }

  spec end = call.steps.size - 1
  prove rules.is_safe_step(request, call.steps[end])
    and rules.releases(request, call.steps[..end], call.steps[end].source)
}
