package lashbrow

import "time"

// Span is the time from Start up to End. The next thing may begin at End.
// Every time and duration in this package has to be a whole number of minutes.
type Span struct{ Start, End time.Time }

// StepKind says whether a step needs its technician.
type StepKind uint8

const (
	// HandsOn is a step that keeps the technician busy.
	HandsOn StepKind = iota
	// Wait is a step in which a product works, and the technician is free.
	Wait
)

// Step is one stage of a treatment.
type Step struct {
	Name     string
	Kind     StepKind
	Duration time.Duration
	// Areas are what the step ties up, such as "lashes". Steps that share one never overlap.
	Areas []string
}

// Terms are how one technician does a treatment. Whatever isn't given is the treatment's usual one.
// They don't give anyone a skill.
type Terms struct {
	Technician string
	// Price is the technician's own price, or nil for the usual one. A price of 0 is free.
	Price *int64
	// HandsOn has the technician's own length for each hands-on step, in order, or is empty for the
	// usual ones. The waits are the same for everyone.
	HandsOn []time.Duration
}

// Treatment is an item on the salon's menu. One technician does all of it.
type Treatment struct {
	Name  string
	Skill string
	// Steps run back to back.
	Steps []Step
	// Price is in the smallest unit of the currency, such as cents.
	Price int64
	// SkinTest is the kind of test that the treatment needs, or "" if it needs none.
	SkinTest string
	// After names treatments that have to finish first, if they're in the same visit. List every
	// earlier one, since no order passes through a treatment that's left out.
	After []string
	// Terms has at most one entry for each technician.
	Terms []Terms
	// Accepted names the technicians whom this client accepts for it, in any order. If it's empty,
	// anyone will do. Set it on the visit's copy of the treatment, and not on the menu's.
	Accepted []string
}

// SkinTest is a test that the client has passed.
type SkinTest struct {
	Kind  string
	Valid Span
}

// Visit is what one client wants.
type Visit struct {
	Treatments []Treatment
	SkinTests  []SkinTest
	// MaxPause is the longest that the client may lie between treatments, with nothing in progress.
	MaxPause time.Duration
	// OneTechnician asks that one technician, accepted for every treatment, do the whole visit.
	OneTechnician bool
}

// Technician is a member of staff. Leave their breaks out of Shifts.
type Technician struct {
	Name   string
	Skills []string
	Shifts []Span
}

// Work is one hands-on step. In an existing appointment, Treatment and Step are only labels.
type Work struct {
	Technician string
	Time       Span
	Treatment  string
	Step       string
}

// Appointment reserves its bed for all of Time, and each technician only for their own Work.
// All of that Work has to be within Time, so move the Timeline whenever Time moves.
type Appointment struct {
	Bed      string
	Time     Span
	Timeline []Work
}

// Salon is the staff, the beds and the calendar.
type Salon struct {
	Technicians  []Technician
	Beds         []string
	Appointments []Appointment
	// UsefulGap is the shortest free stretch that can be sold. With 0, no gap counts as unusable.
	UsefulGap time.Duration
}

// Search says where to look for offers.
type Search struct {
	// Window has to hold the whole visit. Offers' times are in the location of its Start.
	Window Span
	// Visits start at Window.Start, and at each StartEvery after it.
	StartEvery time.Duration
	MaxOffers  int
	// Spacing keeps the offers' starts at least this far apart, unless that would leave fewer than
	// MaxOffers. With 0, the best offers are returned however close they are.
	Spacing time.Duration
}

// PlannedStep is a step at its time.
type PlannedStep struct {
	Name string
	Kind StepKind
	Time Span
}

// PlannedTreatment is a treatment at its time.
type PlannedTreatment struct {
	Name       string
	Technician string
	Time       Span
	Steps      []PlannedStep
	// Price is its technician's, for the receipt. CheckOffer compares only the offer's total.
	Price int64
}

// Offer is one way to do a visit.
type Offer struct {
	// Appointment is what to add to the calendar if the client accepts. Its Timeline is in order.
	Appointment
	// Treatments are in the order of the visit's.
	Treatments []PlannedTreatment
	// Price is the sum of the treatments' prices.
	Price int64
	// StrandedMinutes is how many more minutes, of technicians and of beds, would be in gaps shorter
	// than UsefulGap. It's negative if the visit uses up more such minutes than it makes.
	StrandedMinutes int64
}
