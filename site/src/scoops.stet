// The scoops that an evening's grills were given. They're only kept to be shown, since the charcoal
// is in the grill at once.
import ./clock { ticks_per_second }
import ./fire { Scoop }

const showing_ticks = 2 * ticks_per_second

// `number` tells apart two scoops that are alike, and `at` is the tick on which it was given.
pub data Tipped { number: Int, scoop: Scoop, at: Int }

// When it was given, in seconds since the evening began.
pub fn Tipped.time(self) -> F32 { clock.seconds(@at) }

pub type Scoops { given: List<Tipped> = [] }

pub fn Scoops.new() -> Scoops { Scoops {} }

pub fn Scoops.add(edit self, scoop: Scoop, now: Int) {
  @given.push(Tipped { number: @given.size, scoop, at: now })
}

pub fn Scoops.recent(self, now: Int) -> List<Tipped> {
  @given.filter(tipped => now - tipped.at < showing_ticks)
}
