// A small salon and its menu, for the tests. Times are minutes of 1 January 1970.

import ./request { Appointment, Salon, SkinTest, Step, Technician, Treatment, Visit, Work }
import ./span { Span }

pub fn span(start: Int, end: Int) -> Span { Span { start, end } }

pub fn hands_on(name: Str, minutes: Int, area: Str) -> Step {
  Step { name, kind: :hands_on, minutes, areas: [area] }
}

pub fn wait(name: Str, minutes: Int, area: Str) -> Step {
  Step { name, kind: :wait, minutes, areas: [area] }
}

// 45 minutes. The technician is free from minute 15 to 25, and from 30 to 40.
pub fn lash_lift() -> Treatment {
  Treatment {
    name: "lash lift",
    skill: "lashes",
    price: 6500,
    steps: [
      hands_on("apply lotion", 15, "lashes"),
      wait("lift", 10, "lashes"),
      hands_on("apply fixer", 5, "lashes"),
      wait("set", 10, "lashes"),
      hands_on("clean", 5, "lashes"),
    ],
  }
}

// 20 minutes. The technician is free from minute 8 to 15.
pub fn brow_tint() -> Treatment {
  Treatment {
    name: "brow tint",
    skill: "brows",
    price: 2500,
    skin_test: "tint",
    steps: [
      hands_on("apply tint", 8, "brows"),
      wait("develop", 7, "brows"),
      hands_on("remove tint", 5, "brows"),
    ],
  }
}

// A treatment with one hands-on step, on the area that its skill is named for.
pub fn quick(name: Str, minutes: Int, skill: Str = "brows") -> Treatment {
  Treatment { name, skill, price: 1000, steps: [hands_on(name, minutes, skill)] }
}

pub fn technician(name: Str, shifts: List<Span>) -> Technician {
  Technician { name, skills: ["lashes", "brows"], shifts }
}

// Ana can do everything, and works from 9:00 to 17:00.
pub fn small_salon() -> Salon {
  Salon { technicians: [technician("Ana", [span(540, 1020)])], beds: ["window", "back"] }
}

// A visit by a client whose tint test is valid all day.
pub fn visit_for(treatments: List<Treatment>) -> Visit {
  Visit { treatments, skin_tests: [SkinTest { kind: "tint", valid: span(0, 1440) }] }
}

pub fn lift_and_tint() -> Visit { visit_for([lash_lift(), brow_tint()]) }

// An appointment that's hands-on throughout.
pub fn booked(name: Str, bed: Str, time: Span) -> Appointment {
  Appointment { bed, time, timeline: [Work { technician: name, time }] }
}
