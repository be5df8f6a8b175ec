// All the sentences that the panel shows, and which of them shows when.
import ./fire { Fire, GrillId, Scoop }
import ./grill { State }
import ./menu { Dish }
import ./report { Report }
import ./service { Service }

pub fn headline(shown: Report) -> Text {
  match shown.progress {
    :passing(_, to) => "Light the {menu.dish_at(to).title} grill"
    :last_embers => "The last embers are in the air"
    :all_lit => "Karibu! The market is open"
    :all_burned_out => "The last grill has burned out"
    :gone_out => "The fire has gone out"
  }
}

// A low window leaves out a headline that the advice can do without.
pub fn can_spare_headline(shown: Report) -> Bool { shown.progress is :passing(_, _) | :all_lit }

// Whenever no grill is burning, the headline that says why is for every window.
pub proof fn keeps_headline_once_no_grill_burns(fire: Fire) {
  claim can_spare_headline(report.of(fire)) == any grill in fire.grills { grill.state == :burning }
}

// An order that's waiting comes first, and otherwise the advice is about the fire. `serving` is
// none until supper begins.
pub fn advice(shown: Report, serving: Service?) -> Text {
  claim if (serving?.waited_at.size else 0) == 0 { result == fire_advice(shown) }

  if serving is some(now) and cooking_advice(now) is some(urgent) { return urgent }
  fire_advice(shown)
}

// There's none while nobody is waiting.
pub fn cooking_advice(now: Service) -> Text? {
  dish = menu.dish_at(try now.waited_at.first())
  pace = if now.too_hot is some(id) {
    "Ease off the {menu.dish_at(id).title}!"
  } else {
    "Fan it steadily."
  }

  "The {dish.title} order has waited longest. {pace}"
}

fn fire_advice(shown: Report) -> Text {
  match shown.progress {
    :passing(_, to) if has_fire_beside(shown, to) => lighting_advice(menu.dish_at(to))
    :passing(_, to) => "The {menu.dish_at(to).title} grill is far from any fire. Try a new evening."
    :last_embers => "The charcoal is used up, but they may still light a grill."
    :all_lit => "Each golden arc is an ember that landed alive. Fan any grill you like."
    :all_burned_out => "Begin a new evening for fresh charcoal."
    :gone_out => "Its charcoal was used up before the next grill caught."
  }
}

// Each grill teaches one more thing. The skewers' is lit from the start, so it's never asked for.
table lighting_advice(next: Dish) -> Str {
  :corn                 => "Wave the fan briskly over the coals, or press and hold to flutter it."
  :octopus              => "Heavy embers fall short, and light ones die on the way."
  :cassava              => "Your wrist tires, so flutter in short bouts."
  :prawns               => "Sweep the fan through falling embers to carry them farther."
  :kingfish or :skewers => "The heat has to gather in one place. Watch the four vents."
}

fn has_fire_beside(shown: Report, id: GrillId) -> Bool {
  shown.states.get(id - 1) == :burning or shown.states.get(id + 1) == :burning
}

// The panel calls a grill far from any fire exactly when it asks for that grill, and neither one
// beside it is burning.
pub proof fn is_far_only_with_no_fire_beside(fire: Fire) {
  spec shown = report.of(fire)

  claim if shown.progress is :passing(_, to) {
    spec is_far = every id, grill in fire.grills { grill.state != :burning or (id - to).abs() > 1 }
    (fire_advice(shown)
        == "The {menu.dish_at(to).title} grill is far from any fire. Try a new evening.")
      == is_far
  }

  // Nobody is told to give up once the row is lit, or before a grill has burned out. An evening's
  // first grill is never cold.
  claim if fire_advice(shown).ends_with("Try a new evening.") {
    (any grill in fire.grills { grill.state == :cold })
      and (fire.grills[0].state == :cold or any grill in fire.grills { grill.state == :burned_out })
  }
}

// The panel calls the market open, and offers a grill to fan, exactly when the whole row has caught
// and some of it is burning. While someone waits, supper's advice takes the place of that offer.
pub proof fn is_open_only_while_burning(fire: Fire) {
  spec shown = report.of(fire)
  spec is_open = (any grill in fire.grills { grill.state == :burning })
    and every grill in fire.grills { grill.state != :cold }

  claim (headline(shown) == "Karibu! The market is open") == is_open
  claim fire_advice(shown).ends_with("Fan any grill you like.") == is_open
}

// What a screen reader says for the row of flames, and for the marks where someone waits.
pub fn flames(states: [State], waited_at: [GrillId]) -> Text {
  var label = "{states.count(state => state == :burning)} of {states.size} grills lit"
  out = states.count(state => state == :burned_out)
  if out > 0 { label += ", and {out} burned out" }
  if not waited_at.is_empty() {
    label += ". Orders waiting: {waited_at.map(id => menu.dish_at(id).title).join(", ")}"
  }

  label
}

// A short scoop's weight is rounded down to a gram, unless that would leave nothing.
pub fn scoop(given: Scoop) -> Text {
  weight = if given.charcoal < 1000 { "{given.charcoal} mg" } else { "{given.charcoal / 1000} g" }
  "{weight} for the {menu.dish_at(given.grill).title} grill"
}
