// The supper that's served once the row is lit. It only reads the fire, so food takes no heat or
// charcoal, and stops no ember.
import random { Rng }
import ./clock { ticks_per_second }
import ./customer { Customer, Order }
import ./ember { Milligrams }
import ./fire { Fire, GrillId, grill_count }
import ./grill { place_count }
import ./portion

pub const customer_count = 30
const ticks_between_customers = 4 * ticks_per_second

pub type CustomerId = Int where 0 <= it < customer_count

pub data Counts { served: Int, waiting: Int, left_hungry: Int, to_come: Int }

// `lighting_ticks` is how long the row took to light, `burnt` counts portions, and `spent_by_end`
// is the charcoal that the evening had spent when supper ended.
pub type Supper {
  pub readonly customers: List<Customer>,
  pub readonly ticks: Size = 0,
  pub readonly burnt: Int = 0,
  pub readonly lighting_ticks: Int,
  pub readonly spent_by_end: Milligrams? = none,
  rng: Rng,
} where customers.size == customer_count
  // Nobody is served anything raw or burnt.
  claim every it in @customers {
    if it is :served(order, _) {
      every cooked in order.portions { cooked is :done }
    }
  }
  // No two wait at one grill.
  claim every i, one in @customers {
    every j, other in @customers {
      if i != j and one is :waiting(a) and other is :waiting(b) { a.grill != b.grill }
    }
  }
  claim if @spent_by_end is not none {
    every it in @customers { it.has_gone() }
  }
  claim every method { @comes_after(old self) }

// One who's served or gone stays so, no order shrinks before it's served, and a result is final.
pub spec fn Supper.comes_after(self, earlier: Supper) -> Bool {
  opaque

  @lighting_ticks == earlier.lighting_ticks
    and (not earlier.has_ended()
      or (@spent_by_end == earlier.spent_by_end and @burnt == earlier.burnt))
    and every id in 0..customer_count { can_become(earlier.customers[id], @customers[id]) }
}

spec fn can_become(before: Customer, after: Customer) -> Bool {
  (not before.has_gone() or identical(after, before))
    and (before is :to_come or after is not :to_come)
    and (before is :to_come or after is :left_hungry(_, _) or asked_for(after) == asked_for(before))
}

// Where and when they ordered, and how many portions.
spec fn asked_for(who: Customer) -> (Int, Int, Int)? {
  match who {
    :waiting(order) | :served(order, _) => some((order.grill, order.placed_at, order.portions.size))
    else => none
  }
}

// What the tick that makes the time `now` does to a customer who's due at `due`.
spec fn is_next(before: Customer, after: Customer, fire: Fire, now: Int, due: Int) -> Bool {
  match before {
    :to_come => {
      is_all_out = every bed in fire.grills { bed.state == :burned_out }
      match after {
        :to_come => now != due and not is_all_out
        :waiting(order) => now == due == order.placed_at
          and fire.grills[order.grill].state == :burning
          and every fresh in order.portions { fresh is :cooking(0, 0) }
        :served(_, _) => false
        :left_hungry(_, _) => now == due or is_all_out
      }
    }
    :waiting(asked) => {
      bed = fire.grills[asked.grill]
      is_ready = every place, was in asked.portions { was.after_tick(bed.heats[place]) is :done }
      can_stay = bed.state == :burning and now < asked.placed_at + 1200
      match after {
        :to_come => false
        :waiting(order) => not is_ready and can_stay and every place, was in asked.portions {
          order.portions.get(place) == was.after_tick(bed.heats[place])
        }
        :served(_, _) => is_ready
        :left_hungry(_, _) => not is_ready and not can_stay
      }
    }
    :served(_, _) | :left_hungry(_, _) => identical(after, before)
  }
}

// A portion may be too hot as the tick begins, or be put on raw during it.
spec fn remembers_heat(before: Customer, after: Customer, fire: Fire, now: Int) -> Bool {
  :waiting(order) = after else return true
  bed = fire.grills[order.grill]
  if order.is_too_hot(bed) or (before is :waiting(asked) and asked.is_too_hot(bed)) {
    order.too_hot_at == now
  } else {
    order.too_hot_at == before.order()?.too_hot_at
  }
}

// The customers draw from a stream of their own, so the embers fly as they would without them.
pub fn Supper.new(seed: Int, lighting_ticks: Int) -> Supper {
  Supper {
    customers: List.filled(customer_count, Customer.to_come),
    lighting_ticks,
    rng: random.stream(seed, 1),
  }
}

pub fn comes_at(id: CustomerId) -> Int { (id + 1) * ticks_between_customers }

pub fn Supper.has_ended(self) -> Bool { @spent_by_end is not none }

pub fn Supper.counts(self) -> Counts {
  claim result.served + result.waiting + result.left_hungry + result.to_come == 30

  Counts {
    served: @customers.count(it => it is :served(_, _)),
    waiting: @customers.count(it => it is :waiting(_)),
    left_hungry: @customers.count(it => it is :left_hungry(_, _)),
    to_come: @customers.count(it => it is :to_come),
  }
}

// What people are waiting for, beginning with whoever has waited longest.
pub fn Supper.orders(self) -> List<Order> { @customers.filter_map(it => it.order()) }

// Call it after the fire's own tick. The tick on which a grill burns out is its last to cook.
pub fn Supper.tick(edit self, fire: Fire) {
  claim @ticks == old @ticks + 1
  claim every id in 0..30 {
    is_next((old @customers)[id], @customers[id], fire, @ticks, 240 * (id + 1))
  }

  // Each tick on which an order has a portion that's too hot is remembered, until the next such.
  claim every id in 0..30 {
    remembers_heat((old @customers)[id], @customers[id], fire, @ticks)
  }

  claim @has_ended() == every it in @customers { it is :served(_, _) | :left_hungry(_, _) }
  claim if @has_ended() and not (old self).has_ended() { @spent_by_end == fire.spent }

  @ticks += 1

  // Going in order lets a newcomer have a grill that was left on this same tick.
  for id in 0..customer_count {
    invariant every k in id..30 { identical(@customers[k], (old @customers)[k]) }

    @tick_customer(id, fire)
  }

  if not @has_ended() and @customers.all(it => it.has_gone()) { @spent_by_end = fire.spent }
}

fn Supper.tick_customer(edit self, id: CustomerId, fire: Fire) {
  claim is_next((old @customers)[id], @customers[id], fire, @ticks, 240 * (id + 1))
  claim remembers_heat((old @customers)[id], @customers[id], fire, @ticks)
  claim every k in 0..30 { k == id or identical(@customers[k], (old @customers)[k]) }
  claim @ticks == old @ticks and @spent_by_end == old @spent_by_end

  @customers[id] = match copy @customers[id] {
    :waiting(order) => {
      var cooked = order
      bed = fire.grills[cooked.grill]
      @burnt += cooked.cook(bed, @ticks)
      cooked.settle(bed, @ticks)
    }
    :to_come if fire.grills.all(bed => bed.state == :burned_out) => :left_hungry(none, @ticks)
    :to_come if @ticks == comes_at(id) => @newcomer(fire)
    else => return
  }
}

fn Supper.is_free(self, id: GrillId, fire: Fire) -> Bool {
  fire.grills[id].state == :burning
    and not @customers.any(it => it is :waiting(order) and order.grill == id)
}

fn Supper.newcomer(edit self, fire: Fire) -> Customer {
  claim identical(self, Supper { ..old self, rng: @rng })
  claim if result is :waiting(order) {
    @is_free(order.grill, fire)
      and order.placed_at == @ticks
      and every fresh in order.portions { fresh is :cooking(0, 0) }
  } else {
    result is :left_hungry(_, _) and every id in 0..grill_count { not @is_free(id, fire) }
  }

  var free = List<GrillId>()
  for id in 0..grill_count {
    if @is_free(id, fire) { free.push(id) }
  }

  if free.is_empty() { return :left_hungry(none, @ticks) }
  var order = Order {
    grill: free[@rng.below(free.size)],
    portions: List.filled(1 + @rng.below(place_count), portion.raw),
    placed_at: @ticks,
  }

  order.note_heat(fire.grills[order.grill], @ticks)
  :waiting(order)
}
