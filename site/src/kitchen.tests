// Fires and suppers for tests that need no wind.
import ./ember { Air }
import ./fire { EmberId, Fire, GrillId }
import ./grill { Place }
import ./supper { Supper }

pub fn lift_ember(edit fire: Fire, charcoal: Int = 1000, from: GrillId = 0) -> EmberId {
  fire.lift(from, 0, charcoal) else panic("it's burning, and has that much")
}

// From a grill at rest, each brings 56 of the 1,000 degrees.
pub fn land_embers(edit fire: Fire, id: GrillId, count: Int, place: Place = 0) {
  for _ in 0..count { fire.land(lift_ember(edit fire), id, place) }
}

pub fn light(edit fire: Fire, id: GrillId, from: GrillId = 0) {
  while fire.grills[id].state == :cold { fire.land(lift_ember(edit fire, from: from), id, 0) }
}

// All six grills are burning, and have settled to their resting heat.
pub fn lit_row() -> Fire {
  var fire = Fire()
  for id in 1..6 {
    light(edit fire, id)
    hold_air(edit fire, id, [1; 4])
    hold_air(edit fire, id, [0; 4])
  }

  fire
}

// An air of 10 holds a place at about 1,050 degrees, and one of 20 at about 1,550.
pub fn hold_air(edit fire: Fire, id: GrillId, airs: [Air; 4]) {
  for _ in 0..120 { fire.tick_grill(id, airs) }
}

// All of the grill's charcoal is spent, and its bed is left as hot as this air made it.
pub fn burn_out(edit fire: Fire, id: GrillId, air: Air = 20) {
  while fire.grills[id].state == :burning { fire.tick_grill(id, [air; 4]) }
}

// It burns out, and then loses all of its heat.
pub fn burn_to_ash(edit fire: Fire, id: GrillId) {
  while fire.grills[id].peak_heat() > 0 { fire.tick_grill(id, [20; 4]) }
}

// The charcoal in each grill, in milligrams.
pub fn weights(fire: Fire) -> List<Int> { fire.grills.map(bed => Int(bed.charcoal)) }

// The fire stays just as it is meanwhile.
pub fn pass_ticks(edit meal: Supper, fire: Fire, ticks: Int) {
  for _ in 0..ticks { meal.tick(fire) }
}
