// What a screen reader is told in supper. The panel can change twice a second, so it's only read
// out now and then.
import ./service { Service }
import ./supper { customer_count }
import ./words

const pause_seconds: F32 = 10

// A warning can't wait that long, unless it was the last thing said.
const warning_pause_seconds: F32 = 3

pub type Announcer {
  pub readonly words: Text = "",
  spoke_at: F32? = none,
  has_warned: Bool = false,
}

pub fn Announcer.new() -> Announcer { Announcer {} }

// `time` is in seconds since the evening began.
pub fn Announcer.follow(edit self, serving: Service?, time: F32) {
  now = serving else {
    self = Announcer()
    return
  }

  if now.outcome is some(outcome) {
    @words = "Supper is over. {outcome.served} of {customer_count} served, "
      + "{outcome.burnt.with_noun("portion", "portions")} burnt, "
      + "row lit in {outcome.lighting_time()}, {outcome.spent} kg of charcoal spent."
    return
  }

  advice = words.cooking_advice(now) else return
  is_warning = now.too_hot is not none
  pause = if is_warning and not @has_warned { warning_pause_seconds } else { pause_seconds }

  if @spoke_at is some(then) and time - then < pause { return }

  counts = now.counts
  @words = "{advice} {counts.served} served, {counts.waiting} waiting, "
    + "{counts.left_hungry} left hungry, {counts.to_come} to come."
  (@spoke_at, @has_warned) = (time, is_warning)
}
