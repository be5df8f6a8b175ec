// The supper that's served once the row is lit. It only reads the fire, so food takes no heat or
// charcoal, and stops no ember.
import random { Rng }
import ./clock { ticks_per_second }
import ./customer { Customer, Order }
import ./ember { Milligrams }
import ./fire { Fire, GrillId, grill_count }
import ./grill { place_count }
import ./portion

pub const customer_count = 30
const ticks_between_customers = 4 * ticks_per_second

pub type CustomerId = Int where 0 <= it < customer_count

pub data Counts { served: Int, waiting: Int, left_hungry: Int, to_come: Int }

// `lighting_ticks` is how long the row took to light, `burnt` counts portions, and `spent_by_end`
// is the charcoal that the evening had spent when supper ended.
pub type Supper {
  pub readonly customers: List<Customer>,
  pub readonly ticks: Size = 0,
  pub readonly burnt: Int = 0,
  pub readonly lighting_ticks: Int,
  pub readonly spent_by_end: Milligrams? = none,
  rng: Rng,
} where customers.size == customer_count

// The customers draw from a stream of their own, so the embers fly as they would without them.
pub fn Supper.new(seed: Int, lighting_ticks: Int) -> Supper {
  Supper {
    customers: List.filled(customer_count, Customer.to_come),
    lighting_ticks,
    rng: random.stream(seed, 1),
  }
}

pub fn comes_at(id: CustomerId) -> Int { (id + 1) * ticks_between_customers }

pub fn Supper.has_ended(self) -> Bool { @spent_by_end is not none }

pub fn Supper.counts(self) -> Counts {
  Counts {
    served: @customers.count(it => it is :served(_, _)),
    waiting: @customers.count(it => it is :waiting(_)),
    left_hungry: @customers.count(it => it is :left_hungry(_, _)),
    to_come: @customers.count(it => it is :to_come),
  }
}

// What people are waiting for, beginning with whoever has waited longest.
pub fn Supper.orders(self) -> List<Order> { @customers.filter_map(it => it.order()) }

// Call it after the fire's own tick. The tick on which a grill burns out is its last to cook.
pub fn Supper.tick(edit self, fire: Fire) {
  @ticks += 1

  // Going in order lets a newcomer have a grill that was left on this same tick.
  for id in 0..customer_count { @customers[id] = @next_for(id, fire) }
  if not @has_ended() and @customers.all(it => it.has_gone()) { @spent_by_end = fire.spent }
}

fn Supper.next_for(edit self, id: CustomerId, fire: Fire) -> Customer {
  match copy @customers[id] {
    :waiting(order) => {
      var cooked = order
      bed = fire.grills[cooked.grill]
      @burnt += cooked.cook(bed, @ticks)
      cooked.settle(bed, @ticks)
    }
    :to_come if fire.grills.all(bed => bed.state == :burned_out) => :left_hungry(none, @ticks)
    :to_come if @ticks == comes_at(id) => @newcomer(fire)
    else => @customers[id]
  }
}

fn Supper.newcomer(edit self, fire: Fire) -> Customer {
  var free = List<GrillId>()
  for id in 0..grill_count {
    is_taken = @customers.any(it => it is :waiting(order) and order.grill == id)
    if fire.grills[id].state == :burning and not is_taken { free.push(id) }
  }

  if free.is_empty() { return :left_hungry(none, @ticks) }
  :waiting(Order {
    grill: free[@rng.below(free.size)],
    portions: List.filled(1 + @rng.below(place_count), portion.raw),
    placed_at: @ticks,
  })
}
