package relief

// Everything that names a C type is in this one file, because cgo would give the header's unnamed
// structs different types in different files.

// #cgo LDFLAGS: ${SRCDIR}/lib/librelief.a
// #include <stdlib.h>
// #include "lib/relief.h"
import "C"

import (
	_ "embed"
	"fmt"
	"runtime"
	"time"
	"unicode/utf8"
	"unsafe"
)

// Go's cache doesn't look at an archive in LDFLAGS, so this makes it notice a new one.
//
//go:embed lib/librelief.a
var _ string

// CallOrder returns whom to call, in order, and why each other person is skipped. It keeps nothing
// between calls, and any number of goroutines may call it at once.
func CallOrder(request Request) (Order, error) {
	var in encoder
	defer in.free()
	input := in.request(request)
	if in.err != nil {
		return Order{}, in.err
	}

	// Why a call stopped belongs to the thread, so stay on one.
	runtime.LockOSThread()
	defer runtime.UnlockOSThread()

	// Freeing the heap frees the result, which has been copied by then.
	heap := allocate[C.relief_Heap](&in, 1)
	defer C.relief_free_heap(heap)

	result := allocate[C.relief_CallOrderOrProblem](&in, 1)
	if C.relief_try_call_order(heap, &input, result) != C.relief_RETURNED {
		return Order{}, stopped()
	}
	if result.kind == C.relief_CallOrderOrProblem_ok {
		return decodeOrder(request, (*C.relief_CallOrder)(unsafe.Pointer(&result.anon0))), nil
	}

	var message C.relief_Text
	problem := (*C.relief_Problem)(unsafe.Pointer(&result.anon0))
	if C.relief_try_describe_problem(heap, problem, &message) != C.relief_RETURNED {
		return Order{}, stopped()
	}
	return Order{}, fmt.Errorf("%w: %s", ErrBadRequest, decodeText(message))
}

func stopped() error {
	return fmt.Errorf("relief: the library stopped: %s", C.GoString(C.relief_stopped()))
}

// encoder copies a request into C's memory. It refuses what the library's types can't hold, and
// times and IDs that were left unset.
type encoder struct {
	blocks []unsafe.Pointer
	where  string // The part of the request that's being copied.
	err    error
}

func (e *encoder) free() {
	for _, block := range e.blocks {
		C.free(block)
	}
}

func (e *encoder) refuse(problem string) {
	if e.err == nil {
		e.err = fmt.Errorf("%w: %s has %s", ErrBadRequest, e.where, problem)
	}
}

// allocate returns zeroed memory for count values, which lasts until the encoder is freed.
func allocate[T any](e *encoder, count int) *T {
	if count == 0 {
		return nil
	}
	var item T
	block := C.malloc(C.size_t(count) * C.size_t(unsafe.Sizeof(item))) // cgo's never returns nil.
	clear(unsafe.Slice((*byte)(block), count*int(unsafe.Sizeof(item))))
	e.blocks = append(e.blocks, block)
	return (*T)(block)
}

func encodeAll[From, To any](e *encoder, items []From, encode func(From) To) (*To, C.size_t) {
	data := allocate[To](e, len(items))
	out := unsafe.Slice(data, len(items))
	for i, item := range items {
		out[i] = encode(item)
	}
	return data, C.size_t(len(items))
}

func (e *encoder) text(s string) C.relief_Text {
	if !utf8.ValidString(s) {
		e.refuse("text that isn't UTF-8")
	}
	data := allocate[byte](e, len(s))
	copy(unsafe.Slice(data, len(s)), s)
	return C.relief_Text{data: (*C.char)(unsafe.Pointer(data)), size: C.size_t(len(s))}
}

func (e *encoder) texts(items []string) (out C.relief_TextList) {
	out.data, out.size = encodeAll(e, items, e.text)
	return out
}

// The library's times reach this many seconds to each side of 1970.
const maxSeconds = 1 << 59 / 1_000_000

func (e *encoder) moment(t time.Time) C.relief_Moment {
	if t.IsZero() {
		// As a time in the year 1, this would make someone the most senior of all.
		e.refuse("a time that isn't set")
	} else if t.Unix() <= -maxSeconds || t.Unix() >= maxSeconds {
		e.refuse("a time that's out of range")
	}
	return C.relief_Moment(t.UnixMicro())
}

func (e *encoder) period(p Period) C.relief_Period {
	return C.relief_Period{start: e.moment(p.Start), end: e.moment(p.End)}
}

func (e *encoder) periods(items []Period) (out C.relief_PeriodList) {
	out.data, out.size = encodeAll(e, items, e.period)
	return out
}

func (e *encoder) cover(c Cover) C.relief_Cover {
	return C.relief_Cover{person: e.text(c.Person), period: e.period(c.Period)}
}

func (e *encoder) seat(s Seat) C.relief_Seat {
	out := C.relief_Seat{
		needs:  e.texts(s.Needs),
		holder: C.relief_TextOrNone{is_some: s.Holder != "", value: e.text(s.Holder)},
	}
	out.covers.data, out.covers.size = encodeAll(e, s.Covers, e.cover)
	return out
}

func (e *encoder) crew(c Crew) C.relief_Crew {
	e.where = fmt.Sprintf("crew %q", c.ID)
	out := C.relief_Crew{id: e.text(c.ID), station: e.text(c.Station), shift: e.period(c.Shift)}
	out.seats.data, out.seats.size = encodeAll(e, c.Seats, e.seat)
	return out
}

func (e *encoder) person(p Person) C.relief_Person {
	e.where = fmt.Sprintf("person %q", p.ID)
	if p.ID == "" {
		e.refuse("no ID") // Their seats would look empty, and so their rest wouldn't be checked.
	}
	return C.relief_Person{
		id:              e.text(p.ID),
		home_station:    e.text(p.HomeStation),
		senior_since:    e.moment(p.SeniorSince),
		qualifications:  e.texts(p.Qualifications),
		groups:          e.texts(p.Groups),
		spare_shifts:    e.periods(p.SpareShifts),
		other_work:      e.periods(p.OtherWork),
		leave:           e.periods(p.Leave),
		overtime_offers: e.periods(p.OvertimeOffers),
		unbroken_duties: e.periods(p.UnbrokenDuties),
	}
}

func (e *encoder) priority(p Priority) C.relief_Priority {
	if p.SameStation == (p.Group != "") {
		e.refuse("a priority that doesn't set just one of SameStation and Group")
	}
	if p.SameStation {
		return C.relief_Priority{kind: C.relief_Priority_same_station}
	}
	out := allocate[C.relief_Priority](e, 1) // Go wouldn't align the union.
	out.kind = C.relief_Priority_group
	*(*C.relief_Text)(unsafe.Pointer(&out.anon0)) = e.text(p.Group)
	return *out
}

// encodeLimit never rounds a negative length up to zero, which would turn its rule off.
func encodeLimit(d time.Duration) C.relief_Duration {
	if d < 0 {
		d = min(d, -time.Microsecond)
	}
	return C.relief_Duration(d.Microseconds())
}

func (e *encoder) agreement(a Agreement) C.relief_Agreement {
	e.where = "the agreement"
	out := C.relief_Agreement{
		min_rest:          C.relief_Duration(a.MinRest.Microseconds()),
		max_moves:         C.int64_t(a.MaxMoves),
		max_extended_duty: encodeLimit(a.MaxExtendedDuty),
		min_call_out:      encodeLimit(a.MinCallOut),
	}
	out.priorities.data, out.priorities.size = encodeAll(e, a.Priorities, e.priority)
	return out
}

func (e *encoder) vacancy(v Vacancy) C.relief_Vacancy {
	e.where = "the vacancy"
	return C.relief_Vacancy{
		crew:     e.text(v.Crew),
		seat:     C.int64_t(v.Seat),
		period:   e.period(v.Period),
		declined: e.texts(v.Declined),
	}
}

func (e *encoder) request(r Request) C.relief_Request {
	out := C.relief_Request{vacancy: e.vacancy(r.Vacancy), agreement: e.agreement(r.Agreement)}
	out.crews.data, out.crews.size = encodeAll(e, r.Crews, e.crew)
	out.people.data, out.people.size = encodeAll(e, r.People, e.person)
	return out
}

var ways = map[C.relief_Way]Way{
	C.relief_Way_spare:               Spare,
	C.relief_Way_moves:               Moves,
	C.relief_Way_extension:           Extension,
	C.relief_Way_overtime:            Overtime,
	C.relief_Way_moves_with_overtime: MovesWithOvertime,
}

var reasons = map[C.uint8_t]Reason{
	C.relief_Reason_absent:          Absent,
	C.relief_Reason_declined:        Declined,
	C.relief_Reason_partial_shift:   PartialShift,
	C.relief_Reason_already_working: AlreadyWorking,
	C.relief_Reason_rest_before:     RestBefore,
	C.relief_Reason_rest_after:      RestAfter,
	C.relief_Reason_on_leave:        OnLeave,
	C.relief_Reason_too_long:        TooLong,
	C.relief_Reason_unqualified:     Unqualified,
	C.relief_Reason_crew_short:      CrewShort,
	C.relief_Reason_no_backfill:     NoBackfill,
}

// decodeOrder copies the library's answer, and turns its positions in the request into IDs.
func decodeOrder(r Request, in *C.relief_CallOrder) (out Order) {
	explanations := unsafe.Slice(in.explanations.data, in.explanations.size)
	for _, call := range unsafe.Slice(in.calls.data, in.calls.size) {
		out.Calls = append(out.Calls, Call{
			Person:      r.People[call.person].ID,
			Way:         ways[call.way],
			Steps:       decodeSteps(r, unsafe.Slice(call.steps.data, call.steps.size)),
			Explanation: decodeText(explanations[call.person]),
		})
	}
	skipped := unsafe.Slice(in.skipped.data, in.skipped.size)
	for i, skip := range skipped {
		out.Skipped = append(out.Skipped, Skip{
			Person:      r.People[skip.person].ID,
			Reason:      reasons[skip.reason.kind],
			Conflict:    decodeConflict(r, &skipped[i].reason),
			Explanation: decodeText(explanations[skip.person]),
		})
	}
	return out
}

func decodeSteps(r Request, in []C.relief_Step) []Step {
	out := make([]Step, len(in))
	for i, step := range in {
		out[i] = Step{
			Person: r.People[step.person].ID,
			To:     decodePlace(r, step.to),
			Period: decodePeriod(r, step.period),
		}
		if step.source.kind == C.relief_Source_seat {
			from := decodePlace(r, *(*C.relief_Place)(unsafe.Pointer(&in[i].source.anon0)))
			out[i].From = &from
		}
		for _, period := range unsafe.Slice(step.overtime.data, step.overtime.size) {
			out[i].Overtime = append(out[i].Overtime, decodePeriod(r, period))
		}
	}
	return out
}

func decodeConflict(r Request, in *C.relief_Reason) *Period {
	var period Period
	switch reasons[in.kind] {
	case PartialShift, OnLeave, TooLong:
		period = decodePeriod(r, *(*C.relief_Period)(unsafe.Pointer(&in.anon0)))
	case AlreadyWorking, RestBefore, RestAfter:
		period = decodePeriod(r, (*C.relief_Clash)(unsafe.Pointer(&in.anon0)).work)
	default:
		return nil
	}
	return &period
}

func decodePlace(r Request, in C.relief_Place) Place {
	return Place{Crew: r.Crews[in.crew].ID, Seat: int(in.seat)}
}

// decodePeriod gives times in the zone of the vacancy's start.
func decodePeriod(r Request, in C.relief_Period) Period {
	zone := r.Vacancy.Period.Start.Location()
	return Period{time.UnixMicro(int64(in.start)).In(zone), time.UnixMicro(int64(in.end)).In(zone)}
}

func decodeText(in C.relief_Text) string {
	return string(unsafe.Slice((*byte)(unsafe.Pointer(in.data)), in.size))
}
