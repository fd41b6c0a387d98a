// Why checking a list of a person's work settles the rules, which are stated on the request.

part of availability

// The rule about a person's other work can be checked on a list of it.
proof fn clear_of_all(
  request: Request,
  person: Size,
  all_work: [Work],
  source: Source,
  hours: Period,
  gap: Duration,
) {
  require person < request.people.size
  require lists_work(request, person, all_work)
  claim rules.is_clear(request, person, source, hours, gap) == every work in all_work {
    work.is_joined_to(source, rules.unbroken_duty_of(request, person, source))
      or rules.are_apart(work.period, hours, gap)
  }

  who = request.people[person]
  prove every period: Period {
    if rules.is_committed(request, person, period) {
      all_work.has(Work { period, kind: :committed })
    }
  }

  prove every period in who.unbroken_duties { all_work.has(Work { period, kind: :unbroken_duty }) }

  prove every at, shift in who.spare_shifts {
    all_work.has(Work {
      period: rules.unbroken_duty_around(who, shift) else shift,
      kind: :spare(at),
    })
  }

  prove every place: Place {
    if rules.is_held_by(request, place, person) {
      all_work.has(Work { period: request.crews[place.crew].shift, kind: :seat(place) })
    }
  }
}

spec fn has_none_to_span(request: Request, all_work: [Work]) -> Bool {
  every work in all_work {
    work.source() is none or not rules.is_within(request.vacancy.period, work.period)
  }
}

spec fn has_none_to_extend(request: Request, all_work: [Work]) -> Bool {
  every work in all_work {
    match work.kind {
      :spare(at) => not rules.is_extendable(request, :spare(at), work.period)
      :seat(place) => not rules.is_extendable(request, :kept_seat(place), work.period)
      :committed | :unbroken_duty => true
    }
  }
}

spec fn has_no_spare_to_extend(request: Request, all_work: [Work]) -> Bool {
  every work in all_work {
    if work.kind is :spare(at) { not rules.is_extendable(request, :spare(at), work.period) }
  }
}

spec fn has_no_seat_in_duty(request: Request, person: Size, all_work: [Work]) -> Bool {
  person < request.people.size and every work in all_work {
    if work.kind is :seat(_) and rules.is_within(request.vacancy.period, work.period) {
      rules.unbroken_duty_around(request.people[person], work.period) is none
    }
  }
}

spec fn is_listed_to_span(request: Request, all_work: [Work], chosen: Candidate) -> Bool {
  shift = chosen.shift else return false
  rules.is_within(request.vacancy.period, shift)
    and any work in all_work { work.source() == chosen.source and work.period == shift }
}

spec fn is_listed_to_extend(request: Request, all_work: [Work], chosen: Candidate) -> Bool {
  shift = chosen.shift else return false
  rules.is_extendable(request, chosen.source, shift)
    and any work in all_work { work.is_shift_of(chosen.source) and work.period == shift }
}

proof fn would_help_as_listed(request: Request, all_work: [Work], chosen: Candidate) {
  spec vacancy = request.vacancy.period

  require lists_work(request, chosen.person, all_work)
  require rules.shift_of(request, chosen.person, chosen.source) == chosen.shift
  require if chosen.shift is some(shift) {
    (chosen.source is :spare(_) | :seat(_) and rules.is_within(vacancy, shift))
      or (has_none_to_span(request, all_work)
        and rules.is_extendable(request, chosen.source, shift))
  } else {
    chosen.source is :off_duty
      and has_none_to_span(request, all_work)
      and has_none_to_extend(request, all_work)
  }

  claim rules.would_help_from(request, chosen.person, chosen.source)

  prove every source: Source {
    if rules.shift_of(request, chosen.person, source) is some(period) {
      match source {
        :spare(at) => all_work.has(Work { period, kind: :spare(at) })
        :seat(place) | :kept_seat(place) => all_work.has(Work { period, kind: :seat(place) })
        :off_duty => true
      }
    }
  }
}

// A spare shift isn't chosen over a seat that's part of a duty, nor a kept seat over a spare shift.
spec fn is_preferred(request: Request, chosen: Candidate) -> Bool {
  every other: Source {
    if rules.shift_of(request, chosen.person, other) is some(shift) {
      (if chosen.source is :spare(_) and other is :seat(_) {
        not rules.is_within(request.vacancy.period, shift)
          or rules.unbroken_duty_of(request, chosen.person, other) is none
      })
        and if chosen.source is :kept_seat(_) and other is :spare(_) {
          not rules.is_extendable(request, other, shift)
        }
    }
  }
}

proof fn is_preferred_as_listed(request: Request, all_work: [Work], chosen: Candidate) {
  require lists_work(request, chosen.person, all_work)
  require if chosen.source is :spare(_) { has_no_seat_in_duty(request, chosen.person, all_work) }
  require if chosen.source is :kept_seat(_) { has_no_spare_to_extend(request, all_work) }
  claim is_preferred(request, chosen)

  prove every source: Source {
    if source is :spare(_) | :seat(_)
        and rules.shift_of(request, chosen.person, source) is some(period) {
      all_work.any(work => work.period == period and work.source() == source)
    }
  }
}

// Only the chosen source could leave a person rested, since any other would clash with it.
proof fn no_other_source_is_rested(request: Request, chosen: Candidate) {
  spec vacancy = request.vacancy.period

  require request.agreement.min_rest > 0s and vacancy.start < vacancy.end
  require rules.would_help_from(request, chosen.person, chosen.source)
  require is_preferred(request, chosen) and rules.are_sensible_crews(request.crews)

  claim every source: Source {
    source == chosen.source or not rules.is_rested(request, chosen.person, source, vacancy)
  }
}

// The candidate's whole duty in the vacant seat is at least this far from their other work.
spec fn has_gap(request: Request, chosen: Candidate, gap: Duration) -> Bool {
  duty = rules.whole_duty(request, chosen.person, chosen.source)
  rules.is_clear(request, chosen.person, chosen.source, duty, gap)
}

// None of the candidate's work is in the way, though some may be too near.
spec fn is_free_for_vacancy(request: Request, chosen: Candidate) -> Bool {
  has_gap(request, chosen, 0s)
    and (chosen.source is :off_duty
      or rules.has_time_for(request, chosen.person, chosen.source, request.vacancy.period))
}

spec fn names_true_clash(request: Request, chosen: Candidate, reason: Reason) -> Bool {
  duty = rules.whole_duty(request, chosen.person, chosen.source)
  rules.is_true_clash(request, chosen.person, chosen.source, duty, reason)
}

// A person has at most one way to be free, since two would clash with each other.
pub proof fn is_only_candidate(request: Request, a: Candidate, b: Candidate) {
  require request.agreement.min_rest > 0s
    and request.vacancy.period.start < request.vacancy.period.end
  require rules.are_sensible_crews(request.crews)
  require a.is_valid(request) and b.is_valid(request) and a.person == b.person
  claim a == b
}
