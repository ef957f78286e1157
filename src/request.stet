// What the caller passes in: the salon as it stands, and the visit that a client wants.

import ./promises { is_accepted, is_eligible, own_minutes, own_price }
import ./span { Minutes, PositiveMinutes, Span }

// In the smallest unit of the salon's currency, such as cents.
pub type Price = Int where it >= 0, "a price can't be negative"

// During a wait a product is working, and the technician is free for something else.
pub type StepKind = hands_on | wait

pub data Step {
  name: Text,
  kind: StepKind,
  minutes: PositiveMinutes,
  // What the step ties up, such as "lashes". Steps that share an area never overlap.
  areas: List<Text> = [],
}

// How one technician does a treatment. Whatever isn't given is the treatment's usual one.
pub data Terms {
  technician: Text,
  price: Price? = none,
  // A length for each of the treatment's hands-on steps, in order, or none at all.
  hands_on: List<PositiveMinutes> = [],
}

pub data Treatment {
  name: Text,
  skill: Text,
  // These run back to back.
  steps: List<Step>,
  price: Price,
  // The kind of skin test that the treatment needs, if any.
  skin_test: Text? = none,
  // Treatments that have to finish before this one starts, if they're in the same visit.
  after: List<Text> = [],
  terms: List<Terms> = [],
  // The technicians whom this client accepts for it. If it's empty, anyone will do.
  accepted: List<Text> = [],
}

// A test that the client has passed.
pub data SkinTest { kind: Text, valid: Span }

pub data Visit {
  treatments: List<Treatment>,
  skin_tests: List<SkinTest> = [],
  // The longest that the client may lie between treatments, with nothing in progress.
  max_pause: Minutes = 0,
  // Whether the client wants the same technician for every treatment.
  one_technician: Bool = false,
}

pub data Technician { name: Text, skills: List<Text>, shifts: List<Span> }

// One hands-on step. In an existing appointment, `treatment` and `step` are only labels.
pub data Work { technician: Text, time: Span, treatment: Text = "", step: Text = "" }

// The bed is reserved for all of `time`, and a technician is busy only during their own work.
pub data Appointment { bed: Text, time: Span, timeline: List<Work> = [] }

pub data Salon {
  technicians: List<Technician>,
  beds: List<Text>,
  appointments: List<Appointment> = [],
  // A free stretch that's shorter than this is too short to sell.
  useful_gap: Minutes = 0,
}

pub type OfferCount = Int where it >= 1, "a search must ask for at least one offer"

pub data Search {
  // The whole visit has to be inside this.
  window: Span,
  // Visits start at the window's start, and at this interval after it.
  start_every: PositiveMinutes,
  max_offers: OfferCount,
  // Offers start at least this far apart, unless that would leave the list short.
  spacing: Minutes = 0,
}

pub fn Treatment.minutes(self) -> Int { @steps.sum(step => step.minutes) }

pub fn Treatment.hands_on_minutes(self) -> Int {
  @steps.sum(step => if step.kind is :hands_on { Int(step.minutes) } else { 0 })
}

pub fn Treatment.price_with(self, technician: Str) -> Price {
  claim result == own_price(self, technician)

  @terms_for(technician)?.price else @price
}

// How long the step at this position takes with this technician.
pub fn Treatment.minutes_with(self, technician: Str, position: Size) -> PositiveMinutes {
  claim result == own_minutes(self, technician, position)

  step = @steps[position]
  terms = @terms_for(technician) else return step.minutes
  if step.kind is :wait or terms.hands_on.is_empty() { return step.minutes }
  terms.hands_on[@steps[..position].count(earlier => earlier.kind is :hands_on)]
}

fn Treatment.terms_for(self, technician: Str) -> read Terms? {
  @terms.first_where(terms => terms.technician == technician)
}

pub fn Treatment.accepts(self, technician: Str) -> Bool {
  claim result == is_accepted(technician, self)

  @accepted.is_empty() or @accepted.any(name => name == technician)
}

pub fn Technician.may_do(self, treatment: Treatment) -> Bool {
  claim result == is_eligible(self, treatment)

  @skills.has(treatment.skill) and treatment.accepts(@name)
}

// Whether two steps, of different treatments, can't be done to a client at the same time.
pub fn Step.clashes_with(self, other: Step) -> Bool {
  (@kind is :hands_on and other.kind is :hands_on) or @areas.any(area => other.areas.has(area))
}
