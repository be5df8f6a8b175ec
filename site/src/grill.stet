// One grill. Its bed of charcoal is divided into a few places side by side, each with its own heat.
import ./ember { Air, Ember, Heat, Milligrams, ease_heat, max_heat }

pub const place_count = 4
pub type Place = Int where 0 <= it < place_count

// A cold grill catches when any one of its places gets this hot.
pub const catching_heat = 1000

// A burning bed settles at this heat when nobody fans it.
pub const resting_heat = 560

// A cold bed takes this many ticks to lose one degree.
const ticks_per_degree = 3

// One that has burned out loses this many degrees on each tick.
const ash_cooling = 6

pub type State = cold | burning | burned_out

pub type Grill {
  pub readonly state: State,
  pub readonly charcoal: Milligrams,
  pub readonly heats: [Heat; place_count],
  cooling_ticks: Size = 0,
}
  // No grill stays cold once it has had enough heat.
  claim if @state == :cold {
    every heat in @heats { heat < 1000 }
  }
  // A grill that has burned out stays out, whatever lands in it.
  claim every method {
    if old @state == :burned_out { @state == :burned_out }
  }

pub fn Grill.unlit(charcoal: Milligrams) -> Grill {
  Grill { state: :cold, charcoal, heats: [0; place_count] }
}

pub fn Grill.lit(charcoal: Milligrams) -> Grill {
  Grill { state: :burning, charcoal, heats: [resting_heat; place_count] }
}

pub fn Grill.peak_heat(self) -> Heat {
  claim @heats.has(result) and every heat in @heats { heat <= result }

  @heats.max() else 0
}

// Passes one tick, with the given air over each place, and returns the charcoal that was spent.
// A grill that isn't burning spends nothing, and only loses heat.
pub fn Grill.tick(edit self, airs: [Air; place_count]) -> Milligrams {
  claim @charcoal + result == old @charcoal
  claim (@state == :cold) == (old @state == :cold)
  claim if old @state != :burning {
    result == 0 and every place in 0..place_count { @heats[place] <= (old @heats)[place] }
  }

  // Ashes cool fast enough for the hottest to have no heat in five seconds, and slowly enough for a
  // bed that was at rest to glow for half a second.
  claim if old @state == :burned_out {
    every place in 0..place_count {
      spec loss = (old @heats)[place] - @heats[place]
      (@heats[place] == 0 or loss * 300 >= max_heat)
        and resting_heat - loss * 30 >= ember.glowing_heat
    }
  }

  // One that's burning always spends some, and goes out exactly when it has none left.
  claim if old @state == :burning {
    (result > 0 or old @charcoal == 0) and (@state == :burned_out) == (@charcoal == 0)
  }

  if @state != :burning {
    @cooling_ticks = @cooling_ticks % ticks_per_degree + 1
    cold_loss = if @cooling_ticks == ticks_per_degree { 1 } else { 0 }
    loss = if @state == :cold { cold_loss } else { ash_cooling }
    for place in 0..place_count { @heats[place] = max(@heats[place] - loss, 0) }
    return 0
  }

  for place in 0..place_count {
    @heats[place] = ease_heat(@heats[place], resting_heat + 50 * airs[place])
  }

  spent = min(100 + 8 * airs.sum(), @charcoal)
  @charcoal -= spent
  if @charcoal == 0 { @state = :burned_out }
  spent
}

// A copy of the grill after one tick, which lets a claim compare two ways of fanning it.
pub fn Grill.after_tick(self, airs: [Air; place_count]) -> Grill {
  var ticked = copy self
  _ = ticked.tick(airs)
  ticked
}

// More air over one place of a burning grill makes that place hotter and no other, and uses more
// charcoal, unless none is left either way.
pub proof fn air_brightens_coals(
  grill: Grill,
  less: [Air; place_count],
  more: [Air; place_count],
  place: Place,
) {
  require grill.state == :burning and less[place] < more[place]
  require every other in 0..place_count { other == place or less[other] == more[other] }

  spec calm = grill.after_tick(less)
  spec fanned = grill.after_tick(more)

  claim fanned.heats[place] > calm.heats[place]
  claim every other in 0..place_count { other == place or fanned.heats[other] == calm.heats[other] }
  claim fanned.charcoal < calm.charcoal or fanned.charcoal == calm.charcoal == 0
}

// Gives up some burning charcoal as an ember, which starts as hot as the place that it left.
pub fn Grill.give(edit self, place: Place, charcoal: Milligrams) -> Ember? {
  claim @charcoal + (result?.charcoal else 0) == old @charcoal
  claim @state == old @state and @heats == old @heats
  claim if result is some(given) { @state == :burning and given.is_alive() }

  given = Ember { charcoal, heat: @heats[place] }
  if @state != :burning or charcoal > @charcoal or not given.is_alive() { return none }
  @charcoal -= charcoal
  given
}

// An ember lands, and adds its charcoal to the bed and its warmth to that one place. The ashes of a
// grill that has burned out smother it, and get no warmer.
pub fn Grill.receive(edit self, place: Place, landed: Ember) {
  spec gathered = (old @heats)[place] + landed.warmth()

  claim @charcoal == old @charcoal + landed.charcoal
  claim @heats[place]
    == if old @state == :burned_out { (old @heats)[place] } else { min(gathered, max_heat) }
  claim every other in 0..place_count { other == place or @heats[other] == (old @heats)[other] }
  claim @state
    == if old @state == :cold and gathered >= catching_heat { :burning } else { old @state }

  // No single ember can light a place that isn't well warmed already, and a dead one lights
  // nothing.
  claim if (old @heats)[place] < 800 or not landed.is_alive() { @state == old @state }

  @charcoal += landed.charcoal
  if @state == :burned_out { return }
  @heats[place] = min(@heats[place] + landed.warmth(), max_heat)
  if @state == :cold and @heats[place] >= catching_heat { @state = :burning }
}

// Adds unlit charcoal to a burning bed, which gets no hotter or cooler.
pub fn Grill.refill(edit self, charcoal: Milligrams) {
  proved require @state == :burning
  claim identical(self, Grill { ..old self, charcoal: @charcoal })
  claim @charcoal == old @charcoal + charcoal

  @charcoal += charcoal
}
