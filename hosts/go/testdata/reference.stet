// Answers requests without cgo, so that the Go package's copying can be compared with a second
// route. It reads a list of Go's Requests as JSON, and prints a list of Answers in Go's own shape.

import io
import json { Json, Node }
import time
import /relief { call_order }
import /src/availability { Reason }
import /src/calls { Step }
import /src/request {
  Agreement, Cover, Crew, Period, Person, Place, Priority, Request, Seat, Vacancy,
}

// ---- Requests ----

// Go writes an empty list as null.
fn list<T: Owned>(node: Node, read: fn(Node) -> T fails json.Error) -> List<T> {
  node.opt_list(f: item => read(item)) else []
}

fn texts(node: Node) -> List<Text> { list(node, item => item.text()) }
fn moment(node: Node) -> Moment { node.parse_text(text => time.parse(text)) }
fn duration(node: Node) -> Duration { 1us * (node.int() / 1000) }

fn period(node: Node) -> Period {
  Period { start: moment(node.at("Start")), end: moment(node.at("End")) }
}

fn cover(node: Node) -> Cover {
  Cover { person: node.at("Person").text(), period: period(node.at("Period")) }
}

fn seat(node: Node) -> Seat {
  holder = node.at("Holder").text()
  Seat {
    needs: texts(node.at("Needs")),
    holder: if holder == "" { none } else { holder },
    covers: list(node.at("Covers"), cover),
  }
}

fn crew(node: Node) -> Crew {
  Crew {
    id: node.at("ID").text(),
    station: node.at("Station").text(),
    shift: period(node.at("Shift")),
    seats: list(node.at("Seats"), seat),
  }
}

fn person(node: Node) -> Person {
  Person {
    id: node.at("ID").text(),
    home_station: node.at("HomeStation").text(),
    senior_since: moment(node.at("SeniorSince")),
    qualifications: texts(node.at("Qualifications")),
    groups: texts(node.at("Groups")),
    spare_shifts: list(node.at("SpareShifts"), period),
    other_work: list(node.at("OtherWork"), period),
    leave: list(node.at("Leave"), period),
    overtime_offers: list(node.at("OvertimeOffers"), period),
    unbroken_duties: list(node.at("UnbrokenDuties"), period),
  }
}

fn priority(node: Node) -> Priority {
  if node.at("SameStation").bool() { :same_station } else { :group(node.at("Group").text()) }
}

fn read_request(node: Node) -> Request {
  vacancy = node.at("Vacancy")
  agreement = node.at("Agreement")
  Request {
    vacancy: Vacancy {
      crew: vacancy.at("Crew").text(),
      seat: vacancy.at("Seat").int(),
      period: period(vacancy.at("Period")),
      declined: texts(vacancy.at("Declined")),
    },
    crews: list(node.at("Crews"), crew),
    people: list(node.at("People"), person),
    agreement: Agreement {
      min_rest: duration(agreement.at("MinRest")),
      max_moves: agreement.at("MaxMoves").int(),
      priorities: list(agreement.at("Priorities"), priority),
      max_extended_duty: duration(agreement.at("MaxExtendedDuty")),
      min_call_out: duration(agreement.at("MinCallOut")),
    },
  }
}

// ---- Answers ----

data GoPeriod { start: Text, end: Text }
data GoPlace { crew: Text, seat: Int }

data GoStep {
  person: Text,
  from: GoPlace?,
  to: GoPlace,
  period: GoPeriod,
  overtime: List<GoPeriod>,
}

data GoCall { person: Text, way: Text, steps: List<GoStep>, explanation: Text }
data GoSkip { person: Text, reason: Text, conflict: GoPeriod?, explanation: Text }
data Answer is Json { calls: List<GoCall> = [], skipped: List<GoSkip> = [], problem: Text = "" }

fn go_period(value: Period) -> GoPeriod {
  GoPeriod { start: time.format(value.start), end: time.format(value.end) }
}

fn go_place(request: Request, place: Place) -> GoPlace {
  GoPlace { crew: request.crews[place.crew].id, seat: place.seat }
}

fn go_step(request: Request, step: Step) -> GoStep {
  GoStep {
    person: request.people[step.person].id,
    from: if step.source is :seat(place) { go_place(request, place) } else { none },
    to: go_place(request, step.to),
    period: go_period(step.period),
    overtime: step.overtime.map(go_period),
  }
}

fn go_reason(reason: Reason) -> (Str, Period?) {
  match reason {
    :absent => ("absent", none)
    :declined => ("declined", none)
    :partial_shift(shift) => ("partial shift", shift)
    :already_working(clash) => ("already working", clash.work)
    :rest_before(clash) => ("rest before", clash.work)
    :rest_after(clash) => ("rest after", clash.work)
    :on_leave(leave) => ("on leave", leave)
    :too_long(duty) => ("too long", duty)
    :unqualified(_) => ("unqualified", none)
    :crew_short => ("crew short", none)
    :no_backfill => ("no backfill", none)
  }
}

fn answer(request: Request) -> Answer {
  order = call_order(request) catch problem { return Answer { problem: "{problem}" } }
  Answer {
    calls: order.calls.map(call => GoCall {
      person: request.people[call.person].id,
      way: call.way.name.replace("_", " "),
      steps: call.steps.map(step => go_step(request, step)),
      explanation: order.explanations[call.person],
    }),
    skipped: order.skipped.map(skip => {
      (reason, conflict) = go_reason(skip.reason)
      GoSkip {
        person: request.people[skip.person].id,
        reason,
        conflict: conflict.map(go_period),
        explanation: order.explanations[skip.person],
      }
    }),
  }
}

fn main() {
  requests = json.parse(io.read_stdin())
  Console.print(json.encode(list(requests.root(), node => answer(read_request(node)))))
}
