// One portion of food, which cooks over one place of a grill's bed.
import ./clock { ticks_per_second }
import ./ember { Heat }

// On each tick it gains a point for each degree that its place is over `cooking_heat`.
const cooking_heat = 500
pub const points_to_cook = 150_000

// It's burnt once it has had this many ticks over `scorching_heat`, in a row or not.
const scorching_heat = 1200
const ticks_to_burn = 60

const ticks_to_replace = 2 * ticks_per_second

pub type Points = Int where 0 <= it < points_to_cook
pub type HotTicks = Int where 0 <= it < ticks_to_burn
pub type BurntTicks = Int where 0 <= it < ticks_to_replace

// One that's `done` has been set aside. One that's `burnt` has lain there for `ticks` since.
pub type Portion = cooking(points: Points, hot_ticks: HotTicks) | done | burnt(ticks: BurntTicks)

pub const raw: Portion = :cooking(0, 0)
pub const just_burnt: Portion = :burnt(0)

pub fn Portion.is_too_hot(self, heat: Heat) -> Bool {
  claim result == (self is :cooking(_, _) and heat > 1200)

  self is :cooking(_, _) and heat > scorching_heat
}

// The portion after one more tick over a place that's this hot.
pub fn Portion.after_tick(self, heat: Heat) -> Portion {
  claim if self is :cooking(points, hot_ticks) {
    spec gathered = points + max(heat - 500, 0)
    spec burns = heat > 1200 and hot_ticks == 59
    match result {
      :burnt(ticks) => burns and ticks == 0
      :done => not burns and gathered >= 150_000
      :cooking(now, hot) => now == gathered and hot == hot_ticks + if heat > 1200 { 1 } else { 0 }
    }
  }

  claim if self is :burnt(ticks) {
    if result is :burnt(now) {
      now == ticks + 1 < 120
    } else {
      ticks == 119 and result is :cooking(0, 0)
    }
  }

  // No heat harms what's done, and nothing raw or burnt is passed off as done.
  claim if self == :done { result == :done }
  claim if self is :cooking(0, _) | :burnt(_) { result != :done }

  match self {
    :done => :done
    :burnt(ticks) => if ticks + 1 < ticks_to_replace { :burnt(ticks + 1) } else { raw }
    :cooking(points, hot_ticks) => {
      hot = hot_ticks + if @is_too_hot(heat) { 1 } else { 0 }
      if hot == ticks_to_burn { return just_burnt }
      total = points + max(heat - cooking_heat, 0)
      if total >= points_to_cook { :done } else { :cooking(total, hot) }
    }
  }
}
