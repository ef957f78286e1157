package lashbrow

// #include "library.h"
import "C"

import (
	"strings"
	"time"
	"unsafe"
)

// A decoder copies the library's results into Go's memory.
type decoder struct{ location *time.Location }

func decodeAll[From, To any](data *From, size C.size_t, decode func(From) To) []To {
	decoded := make([]To, size)
	for i, item := range unsafe.Slice(data, size) {
		decoded[i] = decode(item)
	}
	return decoded
}

func decodeText(t C.lashbrow_Text) string {
	if t.size == 0 {
		return ""
	}
	return strings.Clone(unsafe.String((*byte)(unsafe.Pointer(t.data)), t.size))
}

func (d decoder) span(s C.lashbrow_Span) Span {
	return Span{
		Start: time.Unix(int64(s.start)*60, 0).In(d.location),
		End:   time.Unix(int64(s.end)*60, 0).In(d.location),
	}
}

func (d decoder) work(w C.lashbrow_Work) Work {
	return Work{
		Technician: decodeText(w.technician),
		Time:       d.span(w.time),
		Treatment:  decodeText(w.treatment),
		Step:       decodeText(w.step),
	}
}

func (d decoder) plannedStep(s C.lashbrow_PlannedStep) PlannedStep {
	kind := HandsOn
	if s.kind == C.lashbrow_StepKind_wait {
		kind = Wait
	}
	return PlannedStep{Name: decodeText(s.name), Kind: kind, Time: d.span(s.time)}
}

func (d decoder) plannedTreatment(t C.lashbrow_PlannedTreatment) PlannedTreatment {
	return PlannedTreatment{
		Name:       decodeText(t.name),
		Technician: decodeText(t.technician),
		Time:       d.span(t.time),
		Steps:      decodeAll(t.steps.data, t.steps.size, d.plannedStep),
		Price:      int64(t.price),
	}
}

func (d decoder) offer(o C.lashbrow_Offer) Offer {
	timeline := o.appointment.timeline
	return Offer{
		Appointment: Appointment{
			Bed:      decodeText(o.appointment.bed),
			Time:     d.span(o.appointment.time),
			Timeline: decodeAll(timeline.data, timeline.size, d.work),
		},
		Treatments:      decodeAll(o.treatments.data, o.treatments.size, d.plannedTreatment),
		Price:           int64(o.price),
		StrandedMinutes: int64(o.stranded_minutes),
	}
}
