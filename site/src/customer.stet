// One of supper's customers, from before they come until they're served or gone.
import ./clock { ticks_per_second }
import ./fire { GrillId }
import ./grill { Grill, place_count }
import ./portion { Portion }

pub const patience_ticks = 20 * ticks_per_second

// The portions lie one over each of the grill's places, from the left. Times are in ticks since
// supper began, and `too_hot_at` is the last at which any portion was too hot.
pub data Order {
  grill: GrillId,
  portions: List<Portion>,
  placed_at: Size,
  too_hot_at: Size? = none,
} where 1 <= portions.size <= place_count

// Someone who left hungry without ever ordering has no grill that they left `from`.
pub type Customer =
  | to_come
  | waiting(Order)
  | served(Order, at: Size)
  | left_hungry(from: GrillId?, at: Size)

pub fn Customer.has_gone(self) -> Bool { self is :served(_, _) | :left_hungry(_, _) }

// What they're waiting for, if they're waiting.
pub fn Customer.order(self) -> Order? {
  if self is :waiting(order) { order } else { none }
}

pub fn Order.is_too_hot(self, bed: Grill) -> Bool {
  claim result
    == any place, food in @portions { food is :cooking(_, _) and bed.heats[place] > 1200 }

  any place, cooked in @portions { cooked.is_too_hot(bed.heats[place]) }
}

// Call it whenever the bed's heat has changed or raw food has been put on.
pub fn Order.note_heat(edit self, bed: Grill, now: Size) {
  if @is_too_hot(bed) { @too_hot_at = now }
}

// Cooks for one tick, and returns how many portions that burnt.
pub fn Order.cook(edit self, bed: Grill, now: Size) -> Int {
  claim @grill == old @grill and @placed_at == old @placed_at
  claim @portions.size == (old @portions).size
  claim every place, was in old @portions { @portions[place] == was.after_tick(bed.heats[place]) }

  @note_heat(bed, now)
  for place in 0..@portions.size {
    @portions[place] = @portions[place].after_tick(bed.heats[place])
  }

  // A raw portion may have just replaced a burnt one.
  @note_heat(bed, now)
  @portions.count(cooked => cooked == portion.just_burnt)
}

// What becomes of the customer whose order is like this now. Serving wins a tie with leaving.
pub fn Order.settle(take self, bed: Grill, now: Size) -> Customer {
  if @portions.all(cooked => cooked == :done) {
    :served(self, now)
  } else if bed.state != :burning or now - @placed_at >= patience_ticks {
    :left_hungry(@grill, now)
  } else {
    :waiting(self)
  }
}
