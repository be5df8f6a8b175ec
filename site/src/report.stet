// The figures that the page shows about the fire. words.stet has the sentences.
import ./ember { Milligrams }
import ./fire { Fire }
import ./grill { State, catching_heat }
import ./progress { Progress }

pub type Kilograms = Decimal(2)

// `warmth` is the heat in the hottest place of the next grill, as a percentage of what it needs.
pub data Report {
  progress: Progress,
  states: List<State>,
  warmth: Int,
  unburned: Kilograms,
  spent: Kilograms,
}

const milligrams_per_unit = 10_000

pub fn rounded_down(charcoal: Milligrams) -> Kilograms {
  Kilograms.units(charcoal / milligrams_per_unit)
}

// One weight is rounded up and the other down, so that the two that are shown always add up.
pub fn of(fire: Fire) -> Report {
  claim result.unburned.units + result.spent.units == 9000
  claim 0 <= fire.spent - result.spent.units * milligrams_per_unit < milligrams_per_unit
  claim result.progress == progress.of(fire)
  claim result.states == fire.grills.map(grill => grill.state)

  // The gauge follows the hottest place, so it's never full while the grill is cold.
  claim if result.progress is :passing(_, to) {
    result.warmth == fire.grills[to].peak_heat() / 10 and result.warmth < 100
  }

  now = progress.of(fire)
  Report {
    progress: now,
    states: fire.grills.map(grill => grill.state),
    warmth: if now is :passing(_, to) {
      fire.grills[to].peak_heat() * 100 / catching_heat
    } else {
      0
    },
    unburned: Kilograms.units(fire.unburned().ceil_div(milligrams_per_unit)),
    spent: rounded_down(fire.spent),
  }
}
