// Fires and suppers for tests that need no wind.
import ./ember { Air }
import ./fire { Fire, GrillId }
import ./supper { Supper }

// All six grills are burning, and have settled to their resting heat.
pub fn lit_row() -> Fire {
  var fire = Fire()
  for id in 1..6 {
    while fire.grills[id].state == :cold {
      fire.land(fire.lift(0, 0, 1000) else panic("the first grill is lit"), id, 0)
    }

    hold_air(edit fire, id, [1; 4])
    hold_air(edit fire, id, [0; 4])
  }

  fire
}

// An air of 10 holds a place at about 1,050 degrees, and one of 20 at about 1,550.
pub fn hold_air(edit fire: Fire, id: GrillId, airs: [Air; 4]) {
  for _ in 0..120 { fire.tick_grill(id, airs) }
}

pub fn burn_out(edit fire: Fire, id: GrillId) {
  if fire.lift(id, 0, fire.grills[id].charcoal) is some(rest) { fire.drop(rest) }
  fire.tick_grill(id, [0; 4])
}

// The fire stays just as it is meanwhile.
pub fn pass_ticks(edit meal: Supper, fire: Fire, ticks: Int) {
  for _ in 0..ticks { meal.tick(fire) }
}
