package lashbrow

// #include "library.h"
import "C"

import (
	"fmt"
	"runtime"
	"time"
	"unicode/utf8"
	"unsafe"
)

var lastMinute = int64(C.last_minute())

// An encoder lends Go's values to the library, until it's unpinned. The library tests each value's
// range too, but can't say which one was wrong. So the encoder keeps the first mistake that it sees.
type encoder struct {
	runtime.Pinner
	err error
}

func (e *encoder) refuse(format string, args ...any) {
	if e.err == nil {
		e.err = fmt.Errorf("%w: %s", ErrInvalid, fmt.Sprintf(format, args...))
	}
}

func encodeAll[From, To any](e *encoder, items []From, encode func(From) To) (*To, C.size_t) {
	if len(items) == 0 {
		return nil, 0
	}
	encoded := make([]To, len(items))
	for i, item := range items {
		encoded[i] = encode(item)
	}
	e.Pin(&encoded[0])
	return &encoded[0], C.size_t(len(items))
}

func (e *encoder) text(s string) C.lashbrow_Text {
	if !utf8.ValidString(s) {
		e.refuse("the name %q isn't UTF-8", s)
	}
	if s == "" {
		return C.lashbrow_Text{}
	}
	data := unsafe.StringData(s)
	e.Pin(data)
	return C.lashbrow_Text{data: (*C.char)(unsafe.Pointer(data)), size: C.size_t(len(s))}
}

func (e *encoder) texts(texts []string) (list C.lashbrow_TextList) {
	list.data, list.size = encodeAll(e, texts, e.text)
	return list
}

func (e *encoder) minute(t time.Time) C.int64_t {
	minute := t.Unix() / 60
	if t.Unix()%60 != 0 || t.Nanosecond() != 0 {
		e.refuse("the time %v isn't a whole minute", t)
	} else if minute < 0 || minute > lastMinute {
		e.refuse("the time %v isn't in the years 1970 to 9999", t)
	}
	return C.int64_t(minute)
}

func (e *encoder) minutes(what string, d, least time.Duration) C.int64_t {
	if d%time.Minute != 0 || d < least {
		e.refuse("%s is %v, but has to be whole minutes, and at least %v", what, d, least)
	}
	return C.int64_t(d / time.Minute)
}

func (e *encoder) span(s Span) C.lashbrow_Span {
	span := C.lashbrow_Span{start: e.minute(s.Start), end: e.minute(s.End)}
	if span.start >= span.end {
		e.refuse("the span from %v to %v doesn't end after it starts", s.Start, s.End)
	}
	return span
}

func (e *encoder) price(price int64) C.int64_t {
	if price < 0 {
		e.refuse("the price %d is negative", price)
	}
	return C.int64_t(price)
}

func (e *encoder) stepKind(kind StepKind) C.lashbrow_StepKind {
	if kind == Wait {
		return C.lashbrow_StepKind_wait
	}
	if kind != HandsOn {
		e.refuse("%d isn't a kind of step", kind)
	}
	return C.lashbrow_StepKind_hands_on
}

func (e *encoder) step(s Step) C.lashbrow_Step {
	return C.lashbrow_Step{
		name:    e.text(s.Name),
		kind:    e.stepKind(s.Kind),
		minutes: e.minutes(fmt.Sprintf("the step %q", s.Name), s.Duration, time.Minute),
		areas:   e.texts(s.Areas),
	}
}

func (e *encoder) terms(treatment string, t Terms) C.lashbrow_Terms {
	out := C.lashbrow_Terms{technician: e.text(t.Technician)}
	if t.Price != nil {
		if *t.Price < 0 {
			e.refuse("the price of %q with %q is %d, which is negative", treatment, t.Technician, *t.Price)
		}
		out.price.is_some, out.price.value = true, C.int64_t(*t.Price)
	}
	out.hands_on.data, out.hands_on.size = encodeAll(e, t.HandsOn, func(d time.Duration) C.int64_t {
		return e.minutes(fmt.Sprintf("a step of %q with %q", treatment, t.Technician), d, time.Minute)
	})
	return out
}

func (e *encoder) treatment(t Treatment) C.lashbrow_Treatment {
	out := C.lashbrow_Treatment{
		name:      e.text(t.Name),
		skill:     e.text(t.Skill),
		price:     e.price(t.Price),
		skin_test: C.lashbrow_TextOrNone{is_some: t.SkinTest != "", value: e.text(t.SkinTest)},
		after:     e.texts(t.After),
		accepted:  e.texts(t.Accepted),
	}
	out.steps.data, out.steps.size = encodeAll(e, t.Steps, e.step)
	out.terms.data, out.terms.size = encodeAll(e, t.Terms, func(terms Terms) C.lashbrow_Terms {
		return e.terms(t.Name, terms)
	})
	return out
}

func (e *encoder) skinTest(t SkinTest) C.lashbrow_SkinTest {
	return C.lashbrow_SkinTest{kind: e.text(t.Kind), valid: e.span(t.Valid)}
}

func (e *encoder) visit(v Visit) C.lashbrow_Visit {
	out := C.lashbrow_Visit{max_pause: e.minutes("MaxPause", v.MaxPause, 0), one_technician: C.bool(v.OneTechnician)}
	out.treatments.data, out.treatments.size = encodeAll(e, v.Treatments, e.treatment)
	out.skin_tests.data, out.skin_tests.size = encodeAll(e, v.SkinTests, e.skinTest)
	return out
}

func (e *encoder) technician(t Technician) C.lashbrow_Technician {
	out := C.lashbrow_Technician{name: e.text(t.Name), skills: e.texts(t.Skills)}
	out.shifts.data, out.shifts.size = encodeAll(e, t.Shifts, e.span)
	return out
}

func (e *encoder) work(w Work) C.lashbrow_Work {
	return C.lashbrow_Work{
		technician: e.text(w.Technician),
		time:       e.span(w.Time),
		treatment:  e.text(w.Treatment),
		step:       e.text(w.Step),
	}
}

func (e *encoder) appointment(a Appointment) C.lashbrow_Appointment {
	out := C.lashbrow_Appointment{bed: e.text(a.Bed), time: e.span(a.Time)}
	out.timeline.data, out.timeline.size = encodeAll(e, a.Timeline, e.work)
	return out
}

func (e *encoder) salon(s Salon) C.lashbrow_Salon {
	out := C.lashbrow_Salon{beds: e.texts(s.Beds), useful_gap: e.minutes("UsefulGap", s.UsefulGap, 0)}
	out.technicians.data, out.technicians.size = encodeAll(e, s.Technicians, e.technician)
	out.appointments.data, out.appointments.size = encodeAll(e, s.Appointments, e.appointment)
	return out
}

func (e *encoder) search(s Search) C.lashbrow_Search {
	if s.MaxOffers < 1 {
		e.refuse("MaxOffers is %d, but has to be at least 1", s.MaxOffers)
	}
	return C.lashbrow_Search{
		window:      e.span(s.Window),
		start_every: e.minutes("StartEvery", s.StartEvery, time.Minute),
		max_offers:  C.int64_t(s.MaxOffers),
		spacing:     e.minutes("Spacing", s.Spacing, 0),
	}
}

func (e *encoder) plannedStep(s PlannedStep) C.lashbrow_PlannedStep {
	return C.lashbrow_PlannedStep{name: e.text(s.Name), kind: e.stepKind(s.Kind), time: e.span(s.Time)}
}

func (e *encoder) plannedTreatment(t PlannedTreatment) C.lashbrow_PlannedTreatment {
	out := C.lashbrow_PlannedTreatment{
		name:       e.text(t.Name),
		technician: e.text(t.Technician),
		time:       e.span(t.Time),
		price:      e.price(t.Price),
	}
	out.steps.data, out.steps.size = encodeAll(e, t.Steps, e.plannedStep)
	return out
}

func (e *encoder) offer(o Offer) C.lashbrow_Offer {
	out := C.lashbrow_Offer{
		appointment:      e.appointment(o.Appointment),
		price:            e.price(o.Price),
		stranded_minutes: C.int64_t(o.StrandedMinutes),
	}
	out.treatments.data, out.treatments.size = encodeAll(e, o.Treatments, e.plannedTreatment)
	return out
}
