// What the search for chains keeps true, and why that leaves every other ambulance crewed.

part of chains

pub spec fn Freed.is_valid(self, request: Request) -> Bool {
  @candidate.is_valid(request)
    and rules.is_safe_chain(request, @steps)
    and rules.releases(request, @steps, @candidate.source)
    and every step in @steps { step.person != @candidate.person }
}

pub spec fn are_all_valid(request: Request, freed: Map<Size, Freed>) -> Bool {
  every person, free in freed {
    free.candidate.person == person
      and free.is_valid(request)
      and free.steps.size <= request.agreement.max_moves
  }
}

// Everyone in a backfill's chain has been freed already, so a newcomer can't be in it twice.
spec fn are_backfills(
  request: Request,
  freed: Map<Size, Freed>,
  backfills: [Freed],
  moves: Int,
) -> Bool {
  every backfill in backfills {
    backfill.is_valid(request)
      and backfill.candidate.source is not :off_duty
      and backfill.steps.size <= moves
      and freed.has(backfill.candidate.person)
      and every step in backfill.steps { freed.has(step.person) }
  }
}

proof fn is_freed_by(request: Request, mover: Freed, backfill: Freed, place: Place) {
  spec relief = backfill.candidate

  require backfill.is_valid(request) and relief.source is not :off_duty
  require mover.candidate.is_valid(request) and mover.candidate.source == :seat(place)
  require rules.has_staffed_partners(request, place) and rules.is_safe_chain(request, mover.steps)
  require mover.steps
    == backfill.steps + [
      Step {
        person: relief.person,
        source: relief.source,
        to: place,
        period: rules.rest_of_shift(request, place.crew),
      },
    ]
  require relief.person != mover.candidate.person
  require every step in backfill.steps { step.person != mover.candidate.person }

  claim mover.is_valid(request)
}

pub proof fn safe_chains_strip_no_crew(request: Request, steps: [Step]) {
  require request.agreement.min_rest > 0s
    and request.vacancy.period.start < request.vacancy.period.end
  require rules.is_safe_chain(request, steps)
  claim rules.strips_no_crew(request, steps)

  prove every at in 0..steps.size {
    every place: Place {
      if steps[at].source is :seat(left)
          and left.crew == place.crew
          and rules.is_seat(request, place)
          and request.crews[place.crew].id != request.vacancy.crew {
        rules.stays_filled(request, steps, place)
      }
    }
  } by {
    seat_stays_filled(request, steps, at, place)
  }
}

proof fn seat_stays_filled(request: Request, steps: [Step], at: Int, place: Place) {
  require request.agreement.min_rest > 0s
    and request.vacancy.period.start < request.vacancy.period.end
  require rules.is_safe_chain(request, steps)
  require 0 <= at < steps.size and steps[at].source is :seat(left) and left.crew == place.crew
  require rules.is_seat(request, place) and request.crews[place.crew].id != request.vacancy.crew
  claim rules.stays_filled(request, steps, place)

  if steps.find_where(step => step.source == :seat(place)) is some(leaves) {
    // The step before its holder leaves is the one that fills it.
    prove leaves > 0
      and steps[leaves - 1].to == place
      and rules.is_safe_step(request, steps[leaves - 1])
  } else {
    // Its holder can't be in any other step, since this shift would clash with that.
    prove rules.is_within(request.vacancy.period, request.crews[place.crew].shift)
    prove every step in steps { not rules.is_held_by(request, place, step.person) }
  }
}
