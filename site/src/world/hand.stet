// Who has the fan: the player, or the idle hand once they've let go.
part of world

// The player lets go of the fan by keeping still for this long.
const letting_go_ticks = 8 * ticks_per_second

// With nothing to light or cook, the idle hand visits the grills in turn. It stays at each for two
// of its 9-second bouts, so that it moves on between bouts and never in the middle of one.
const visiting_ticks = 18 * ticks_per_second

// In meters a second.
const nudging_speed: F32 = 3.5

// `is_new` says that this isn't the hand that last had the fan, as when another finger comes down.
pub fn World.move_hand(edit self, hand: Hand, is_new: Bool = false) {
  // A hand that has just taken the fan hasn't swept through the air on its way there.
  if is_new or @player is none { @fan.at = @from_window(hand.at) }
  (@player, @ending.was_played, @still_ticks) = (hand, true, 0)
}

// Moves the hand by one tick's worth, as a held key does, but not out of the window.
pub fn World.nudge_hand(edit self, heading: Vec2, is_fluttering: Bool) {
  from = @player?.at else @to_window(@fan.at)
  to = from + heading * (nudging_speed * tick_seconds) / @view().size
  @move_hand(Hand { at: to.map(saturate), is_fluttering })
}

fn World.tick_fan(edit self) {
  @still_ticks = if @player?.is_fluttering == true { 0 } else { @still_ticks + 1 }
  if @still_ticks > letting_go_ticks { @player = none }
  @fan.follow(@hand(), edit @wind)
}

fn World.hand(self) -> Hand {
  if @player is some(hand) { return Hand { ..hand, at: @from_window(hand.at) } }
  if @longest_wait() is some(id) { return idle_hand.tending(id, @fan.at, @time()) }
  tended = match @progress() {
    :passing(from, _) => from
    else => (@ticks / visiting_ticks).floor_mod(grill_count)
  }

  idle_hand.tending(tended, @fan.at, @time())
}
