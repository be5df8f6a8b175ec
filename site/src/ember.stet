// One ember, and what the air does to it. These rules are kept in whole numbers, so that they can
// be proved. A tick is a sixtieth of a second.

// How fast the air passes over burning charcoal, from still air to the hardest that a fan can blow.
pub const max_air = 20
pub type Air = Int where 0 <= it <= max_air

pub const max_heat = 1600
pub type Heat = Int where 0 <= it <= max_heat

// Charcoal that's any cooler than this has stopped glowing.
pub const glowing_heat = 300

pub type Milligrams = Size

pub data Ember { charcoal: Milligrams, heat: Heat }

pub fn Ember.is_alive(self) -> Bool {
  // Many claims lean on this function, so this one has its own numbers.
  claim result == not (@charcoal == 0 or @heat < 300)

  @charcoal > 0 and @heat >= glowing_heat
}

// The ember after one more tick in this air. In still air it cools until it stops glowing.
pub fn Ember.after_tick(self, air: Air) -> Ember {
  claim result.charcoal < @charcoal or result.charcoal == 0

  // It's never snuffed out at a stroke: a tick takes at most 22 mg, and 100 degrees.
  claim result.charcoal >= @charcoal - 22 and result.heat >= @heat - 100

  Ember { charcoal: max(@charcoal - 2 - air, 0), heat: ease_heat(@heat, 200 + 70 * air) }
}

// Heat takes a moment to follow the air, so each tick closes a sixteenth of the gap.
pub fn ease_heat(heat: Heat, goal: Heat) -> Heat { (heat * 15 + goal) / 16 }

// The heat that the ember brings to the place where it lands. A crumb brings little, however
// brightly it glows.
pub fn Ember.warmth(self) -> Heat {
  claim (result > 0) == @is_alive()

  if not @is_alive() { return 0 }
  min(@heat / 10, 1 + @charcoal / 2)
}

// More air always makes an ember hotter, and always uses more of it, unless none is left either
// way.
pub proof fn air_heats_and_consumes(ember: Ember, less: Air, more: Air) {
  require less < more

  spec calm = ember.after_tick(less)
  spec fanned = ember.after_tick(more)

  claim fanned.heat > calm.heat
  claim fanned.charcoal < calm.charcoal or fanned.charcoal == calm.charcoal == 0
}
