// The figures and the advice that the page shows.
import ./fire { Fire, GrillId, Scoop }
import ./grill { State, catching_heat }
import ./menu
import ./progress { Progress }

pub type Kilograms = Decimal(2)

// `warmth` is the heat in the hottest place of the next grill, as a percentage of what it needs.
pub data Report {
  progress: Progress,
  states: List<State>,
  warmth: Int,
  unburned: Kilograms,
  spent: Kilograms,
}

pub const milligrams_per_unit = 10_000

// One weight is rounded up and the other down, so that the two that are shown always add up.
pub fn of(fire: Fire) -> Report {
  claim result.unburned.units + result.spent.units == 9000
  claim 0 <= fire.spent - result.spent.units * milligrams_per_unit < milligrams_per_unit
  claim result.progress == progress.of(fire)
  claim result.states == fire.grills.map(grill => grill.state)

  // The gauge follows the hottest place, so it's never full while the grill is cold.
  claim if result.progress is :passing(_, to) {
    result.warmth == fire.grills[to].peak_heat() / 10 and result.warmth < 100
  }

  now = progress.of(fire)
  Report {
    progress: now,
    states: fire.grills.map(grill => grill.state),
    warmth: if now is :passing(_, to) {
      fire.grills[to].peak_heat() * 100 / catching_heat
    } else {
      0
    },
    unburned: Kilograms.units(fire.unburned().ceil_div(milligrams_per_unit)),
    spent: Kilograms.units(fire.spent / milligrams_per_unit),
  }
}

pub fn Report.headline(self) -> Text {
  match @progress {
    :passing(_, to) => "Light the {menu.dish_at(to).title} grill"
    :last_embers => "The last embers are in the air"
    :all_lit => "Karibu! The market is open"
    :all_burned_out => "The last grill has burned out"
    :gone_out => "The fire has gone out"
  }
}

// A low window leaves out a headline that the advice can do without.
pub fn Report.can_spare_headline(self) -> Bool { @progress is :passing(_, _) | :all_lit }

// Whenever no grill is burning, the headline that says why is for every window.
pub proof fn keeps_headline_once_no_grill_burns(fire: Fire) {
  claim of(fire).can_spare_headline() == any grill in fire.grills { grill.state == :burning }
}

pub fn Report.advice(self) -> Text {
  if @progress is :passing(_, to) and not @has_fire_beside(to) {
    return "The {menu.dish_at(to).title} grill is far from any fire. Try a new evening."
  }

  usual_advice(@progress)
}

fn Report.has_fire_beside(self, id: GrillId) -> Bool {
  @states.get(id - 1) == :burning or @states.get(id + 1) == :burning
}

// The panel calls a grill far from any fire exactly when it asks for that grill, and neither one
// beside it is burning.
pub proof fn is_far_only_with_no_fire_beside(fire: Fire) {
  spec shown = of(fire)

  claim if shown.progress is :passing(_, to) {
    spec is_far = every id, grill in fire.grills { grill.state != :burning or (id - to).abs() > 1 }
    (shown.advice()
        == "The {menu.dish_at(to).title} grill is far from any fire. Try a new evening.")
      == is_far
  }

  // Nobody is told to give up once the row is lit, or before a grill has burned out. An evening's
  // first grill is never cold.
  claim if shown.advice().ends_with("Try a new evening.") {
    (any grill in fire.grills { grill.state == :cold })
      and (fire.grills[0].state == :cold or any grill in fire.grills { grill.state == :burned_out })
  }
}

// The panel calls the market open, and offers a grill to fan, exactly when the whole row has caught
// and some of it is burning. While someone waits, supper's advice takes the place of that offer.
pub proof fn is_open_only_while_burning(fire: Fire) {
  spec shown = of(fire)
  spec is_open = (any grill in fire.grills { grill.state == :burning })
    and every grill in fire.grills { grill.state != :cold }

  claim (shown.headline() == "Karibu! The market is open") == is_open
  claim shown.advice().ends_with("Fan any grill you like.") == is_open
}

// What a screen reader says for the row of flames.
pub fn flames_in_words(states: [State]) -> Text {
  lit = "{states.count(state => state == :burning)} of {states.size} grills lit"
  out = states.count(state => state == :burned_out)
  if out == 0 { lit } else { "{lit}, and {out} burned out" }
}

// A short scoop's weight is rounded down to a gram, unless that would leave nothing.
pub fn scoop_in_words(given: Scoop) -> Text {
  weight = if given.charcoal < 1000 { "{given.charcoal} mg" } else { "{given.charcoal / 1000} g" }
  "{weight} for the {menu.dish_at(given.grill).title} grill"
}

table usual_advice(now: Progress) -> Str {
  :passing(_, 1)  => "Wave the fan briskly over the coals, or press and hold to flutter it."
  :passing(_, 2)  => "Heavy embers fall short, and light ones die on the way."
  :passing(_, 3)  => "Your wrist tires, so flutter in short bouts."
  :passing(_, 4)  => "Sweep the fan through falling embers to carry them farther."
  :passing(_, _)  => "The heat has to gather in one place. Watch the four vents."
  :last_embers    => "The charcoal is used up, but they may still light a grill."
  :all_lit        => "Each golden arc is an ember that landed alive. Fan any grill you like."
  :all_burned_out => "Begin a new evening for fresh charcoal."
  :gone_out       => "Its charcoal was used up before the next grill caught."
}
