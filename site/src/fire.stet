// All the charcoal of one evening. Other modules decide where the air blows and the embers fly, but
// they can only change a Fire through these methods, so its rules hold whatever they do.
import ./ember { Air, Ember, Milligrams }
import ./grill { Grill, Place, State, place_count }

pub const grill_count = 6
pub type GrillId = Int where 0 <= it < grill_count

pub const charcoal_per_grill = 15_000_000
pub const supply = grill_count * charcoal_per_grill

const full_scoop = 500_000

// Fallen charcoal that was swept up, and the grill that it was tipped into.
pub data Scoop { grill: GrillId, charcoal: Milligrams }

// Each ember gets a number that's never used again.
pub type EmberId = Int

// `embers` has the live ones. `fallen` is what was left unburned of those that died or missed, and
// hasn't been scooped up.
pub type Fire {
  pub readonly grills: List<Grill>,
  pub readonly embers: Map<EmberId, Ember> = Map(),
  pub readonly fallen: Milligrams = 0,
  pub readonly spent: Milligrams = 0,
  next_id: EmberId = 0,
} where grills.size == grill_count
  // Every milligram is either unburned or recorded as spent.
  claim @grills.sum(grill => grill.charcoal)
      + @embers.values().sum(ember => ember.charcoal)
      + @fallen
      + @spent
    == 90_000_000
  claim every id, ember in @embers { id < @next_id and ember.is_alive() }
  // What has fallen stays on the quay until it's scooped up.
  claim every method except [scoop] { @fallen >= old @fallen }
  // What's spent stays so, no number is used twice, and a dead ember never glows again.
  claim every method { @spent >= old @spent and @next_id >= old @next_id }
  claim every method {
    every id: EmberId {
      if (old self).is_dead(id) { @is_dead(id) }
    }
  }
  // A grill that has caught is never cold again, and one that has burned out stays out.
  claim every method {
    every id in 0..grill_count { can_become((old @grills)[id].state, @grills[id].state) }
  }
  // Nothing warms a grill that has burned out, so once it's dark it never glows again.
  claim every method {
    every id in 0..grill_count {
      (old @grills)[id].state != :burned_out or is_no_warmer((old @grills)[id], @grills[id])
    }
  }
  // Only a landing can light a cold grill, or warm any part of it.
  claim every method except [land] {
    every id in 0..grill_count { is_no_nearer_catching((old @grills)[id], @grills[id]) }
  }
  // A fire that's out stays out, and no grill catches after that.
  claim every method {
    if (old self).is_out() {
      @is_out() and every id in 0..grill_count { @grills[id].state == (old @grills)[id].state }
    }
  }

// Nothing is alight, in a grill or in the air.
pub spec fn Fire.is_out(self) -> Bool {
  @embers.is_empty() and every grill in @grills { grill.state != :burning }
}

spec fn can_become(before: State, after: State) -> Bool {
  after == before or (before, after) is (:cold, :burning) | (:burning, :burned_out)
}

spec fn is_no_nearer_catching(before: Grill, after: Grill) -> Bool {
  if before.state != :cold { return after.state != :cold }
  after.state == :cold and is_no_warmer(before, after)
}

spec fn is_no_warmer(before: Grill, after: Grill) -> Bool {
  every place in 0..place_count { after.heats[place] <= before.heats[place] }
}

spec fn Fire.is_dead(self, id: EmberId) -> Bool { id < @next_id and not @embers.has(id) }

// No less is spent than was earlier, and no grill that had caught by then is cold.
pub spec fn Fire.comes_after(self, earlier: Fire) -> Bool {
  @spent >= earlier.spent and every id in 0..grill_count {
    earlier.grills[id].state == :cold or @grills[id].state != :cold
  }
}

// Every grill but this one is just as it was.
pub spec fn Fire.keeps_other_grills(self, before: Fire, id: GrillId) -> Bool {
  every other in 0..grill_count { other == id or @grills[other] == before.grills[other] }
}

// No ember but this one has come, gone or changed.
pub spec fn Fire.keeps_other_embers(self, before: Fire, id: EmberId) -> Bool {
  every other: EmberId {
    other == id or @embers.get(other) == before.embers.get(other)
  }
}

pub fn Fire.new() -> Fire {
  claim result.spent == 0 and result.embers.is_empty()
  claim every grill in result.grills { grill.charcoal == 15_000_000 }
  claim every id, grill in result.grills {
    if id == 0 {
      grill.state == :burning
    } else {
      grill.state == :cold and grill.heats == [0; place_count]
    }
  }

  cold = Grill.unlit(charcoal_per_grill)
  Fire { grills: [Grill.lit(charcoal_per_grill), cold, cold, cold, cold, cold] }
}

// This counts the charcoal itself, and doesn't just take what's spent from the supply.
pub fn Fire.unburned(self) -> Int {
  claim result + @spent == supply

  @grills.sum(grill => grill.charcoal) + @embers.values().sum(ember => ember.charcoal) + @fallen
}

pub fn Fire.tick_grill(edit self, id: GrillId, airs: [Air; place_count]) {
  claim @grills[id] == (old @grills)[id].after_tick(airs)

  // What the grill loses is recorded as spent, and nothing else changes.
  claim @spent == old @spent + (old @grills)[id].charcoal - @grills[id].charcoal
  claim @keeps_other_grills(old self, id)
  claim identical(@embers, old @embers) and @fallen == old @fallen

  @spent += @grills[id].tick(airs)
}

// Lifts an ember off a grill, unless it isn't glowing there or hasn't that much left.
pub fn Fire.lift(edit self, from: GrillId, place: Place, charcoal: Milligrams) -> EmberId? {
  spec source = (old @grills)[from]

  claim (result is not none)
    == (source.state == :burning
      and source.heats[place] >= ember.glowing_heat
      and 0 < charcoal <= source.charcoal)
  claim if result is none { identical(self, old self) }

  // The ember is a new one, as hot as the place that it left, and its charcoal is that grill's.
  claim if result is some(id) {
    not (old @embers).has(id)
      and @embers.get(id) == Ember { charcoal, heat: source.heats[place] }
      and @grills[from].charcoal == source.charcoal - charcoal
      and @keeps_other_embers(old self, id)
  }

  claim @grills[from].state == source.state and @grills[from].heats == source.heats
  claim @keeps_other_grills(old self, from) and @spent == old @spent and @fallen == old @fallen

  lifted = try @grills[from].give(place, charcoal)
  @embers[@next_id] = lifted
  @next_id += 1
  @next_id - 1
}

// Burns an ember for one tick, after which it may be dead.
pub fn Fire.tick_ember(edit self, id: EmberId, air: Air) {
  claim if (old @embers).get(id) is some(before) {
    spec after = before.after_tick(air)
    @spent == old @spent + before.charcoal - after.charcoal
      and @fallen == old @fallen + (if after.is_alive() { 0 } else { after.charcoal })
      and @embers.get(id) == if after.is_alive() { some(after) } else { none }
  } else {
    identical(self, old self)
  }

  claim @grills == old @grills and @keeps_other_embers(old self, id)

  before = @embers.get(id) else return
  after = before.after_tick(air)
  @spent += before.charcoal - after.charcoal
  if after.is_alive() {
    @embers[id] = after
  } else {
    _ = @embers.swap_remove(id)
    @fallen += after.charcoal
  }
}

// Breaks a chip off a live ember, as long as that leaves something of both.
pub fn Fire.split(edit self, id: EmberId, chip: Milligrams) -> EmberId? {
  spec whole = (old @embers).get(id)

  claim @spent == old @spent and @fallen == old @fallen and @grills == old @grills
  claim (result is not none) == (0 < chip < (whole?.charcoal else 0))
  claim if result is none { identical(self, old self) }
  claim if result is some(chip_id) {
    not (old @embers).has(chip_id) and every other: EmberId {
      other == id or other == chip_id or @embers.get(other) == (old @embers).get(other)
    }
  }

  claim if result is some(chip_id) and whole is some(before) {
    @embers.get(chip_id) == Ember { charcoal: chip, heat: before.heat }
      and @embers.get(id) == Ember { charcoal: before.charcoal - chip, heat: before.heat }
  }

  Ember { charcoal, heat } = try @embers.get(id)
  if chip == 0 or chip >= charcoal { return none }
  @embers[id] = Ember { charcoal: charcoal - chip, heat }
  @embers[@next_id] = Ember { charcoal: chip, heat }
  @next_id += 1
  @next_id - 1
}

// An ember comes down in a grill, and becomes part of its bed.
pub fn Fire.land(edit self, id: EmberId, on: GrillId, place: Place) {
  spec before = (old @grills)[on]
  spec gathered = before.heats[place] + ((old @embers).get(id)?.warmth() else 0)

  // All of its charcoal goes to that grill.
  claim not @embers.has(id) and @keeps_other_embers(old self, id)
  claim @grills[on].charcoal == before.charcoal + ((old @embers).get(id)?.charcoal else 0)
  claim @spent == old @spent and @fallen == old @fallen

  claim @grills[on].state
    == if before.state == :cold and gathered >= 1000 { :burning } else { before.state }
  claim every other in 0..place_count {
    other == place or @grills[on].heats[other] == before.heats[other]
  }

  claim @grills[on].heats[place]
    == if before.state == :burned_out { before.heats[place] } else { min(gathered, ember.max_heat) }
  claim @keeps_other_grills(old self, on)

  landed = @embers.swap_remove(id) else return
  @grills[on].receive(place, landed)
}

// An ember comes down anywhere else, and goes out.
pub fn Fire.drop(edit self, id: EmberId) {
  claim not @embers.has(id) and @keeps_other_embers(old self, id)
  claim @fallen == old @fallen + ((old @embers).get(id)?.charcoal else 0)
  claim @spent == old @spent and @grills == old @grills

  dropped = @embers.swap_remove(id) else return
  @fallen += dropped.charcoal
}

// Tips 500 g of the fallen charcoal, or as much as there is, into the burning grill that has least.
pub fn Fire.scoop(edit self) -> Scoop? {
  spec before = old @grills

  claim (result is not none) == (old @fallen > 0 and any bed in before { bed.state == :burning })
  claim if result is none { identical(self, old self) }
  claim if result is some(given) {
    given.charcoal == min(old @fallen, 500_000)
      and @fallen == old @fallen - given.charcoal
      and @grills[given.grill].charcoal == before[given.grill].charcoal + given.charcoal
  }

  // It goes to one grill alone, and that grill is burning.
  claim if result is some(given) {
    before[given.grill].state == :burning and @keeps_other_grills(old self, given.grill)
  }

  // No burning grill had less, and none to its left had as little.
  claim if result is some(given) {
    spec least = before[given.grill].charcoal
    every id, bed in before {
      bed.state != :burning or bed.charcoal > least or (bed.charcoal == least and id >= given.grill)
    }
  }

  // It lights, puts out, warms and cools nothing, and brings no ember back.
  claim every id, bed in before {
    @grills[id].state == bed.state and @grills[id].heats == bed.heats
  }

  claim identical(@embers, old @embers) and @spent == old @spent

  id = try @lowest_burning()
  if @fallen == 0 { return none }
  charcoal = min(@fallen, full_scoop)
  @fallen -= charcoal
  @grills[id].refill(charcoal)
  Scoop { grill: id, charcoal }
}

// The burning grill that has the least charcoal. The leftmost wins a tie.
fn Fire.lowest_burning(self) -> GrillId? {
  var lowest: GrillId? = none
  for id, bed in @grills {
    if bed.state != :burning { continue }
    if lowest is some(other) and @grills[other].charcoal <= bed.charcoal { continue }
    lowest = id
  }

  lowest
}
