// Why a person need only be judged on one shift, and why searching their work settles the rules.

part of availability

// The candidate would help from this shift. It isn't a spare shift that's chosen over a seat in an
// unbroken duty, or a kept seat that's chosen over a spare shift.
spec fn is_preferred(request: Request, chosen: Candidate) -> Bool {
  rules.shift_of(request, chosen.person, chosen.source) == chosen.shift
    and rules.would_help_from(request, chosen.person, chosen.source)
    and every other: Source {
      if rules.shift_of(request, chosen.person, other) is some(shift) {
        (if chosen.source is :spare(_) and other is :seat(_) {
          not rules.is_within(request.vacancy.period, shift)
            or rules.unbroken_duty_of(request, chosen.person, other) is none
        })
          and if chosen.source is :kept_seat(_) and other is :spare(_) {
            not rules.is_extendable(request, other, shift)
          }
      }
    }
}

// Only the chosen source could leave a person rested, since any other would clash with it.
proof fn no_other_source_is_rested(request: Request, chosen: Candidate) {
  spec vacancy = request.vacancy.period

  require rules.makes_sense(request) and is_preferred(request, chosen)

  claim every source: Source {
    source == chosen.source or not rules.is_rested(request, chosen.person, source, vacancy)
  }
}

// It's work of the person's, other than the source's own shift.
spec fn is_other_work(request: Request, person: Size, source: Source, work: Work) -> Bool {
  is_work_of(request, person, work) and not work.is_shift_of(source)
}

// Everything that the rules count as a person's work is a Work of theirs.
proof fn all_work_is_searched(request: Request, person: Size) {
  require person < request.people.size

  spec who = request.people[person]
  claim every at, shift in who.spare_shifts {
    period = rules.unbroken_duty_around(who, shift) else shift
    is_work_of(request, person, Work { period, kind: :spare(at) })
  }

  claim every place: Place {
    if rules.is_held_by(request, place, person) {
      is_work_of(request, person, Work {
        period: request.crews[place.crew].shift,
        kind: :seat(place),
      })
    }
  }

  claim every period: Period {
    if rules.is_committed(request, person, period) {
      is_work_of(request, person, Work { period, kind: :committed })
    }
  }

  claim every period in who.unbroken_duties {
    is_work_of(request, person, Work { period, kind: :unbroken_duty })
  }
}

// The candidate's whole duty in the vacant seat is at least this far from their other work.
spec fn has_gap(request: Request, chosen: Candidate, gap: Duration) -> Bool {
  duty = rules.whole_duty(request, chosen.person, chosen.source)
  rules.is_clear(request, chosen.person, chosen.source, duty, gap)
}

// None of the candidate's work is in the way, though some may be too near.
spec fn is_free_for_vacancy(request: Request, chosen: Candidate) -> Bool {
  has_gap(request, chosen, 0s)
    and (chosen.source is :off_duty
      or rules.has_time_for(request, chosen.person, chosen.source, request.vacancy.period))
}

spec fn names_true_clash(request: Request, chosen: Candidate, reason: Reason) -> Bool {
  duty = rules.whole_duty(request, chosen.person, chosen.source)
  rules.is_true_clash(request, chosen.person, chosen.source, duty, reason)
}

// A person has at most one way to be free, since two would clash with each other.
pub proof fn is_only_candidate(request: Request, a: Candidate, b: Candidate) {
  require rules.makes_sense(request)
  require a.is_valid(request) and b.is_valid(request) and a.person == b.person
  claim a == b
}
