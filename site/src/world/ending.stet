// How an evening ends: it waits once it's over, then it fades, and the next one takes its place.
part of world

// Once there's no more to light or cook, the evening closes if it's left alone for this long. A
// picture that the player had a hand in stays for longer.
const lingering_ticks = 40 * ticks_per_second
const played_lingering_ticks = 5 * 60 * ticks_per_second

// One evening fades out, and the next fades in, in this long each.
const fade_ticks = 45

// Fades to a new evening, with new charcoal.
pub fn World.close(edit self) { @closing = @closing else 0 }

// How much of the picture shows, from 0 between two evenings to 1.
pub fn World.brightness(self) -> F32 {
  F32(min(@ticks, fade_ticks - (@closing else 0))) / F32(fade_ticks)
}

fn World.tick_closing(edit self) {
  claim if old @closing is none {
    identical(@fire, old @fire)
      and identical(@sparks, old @sparks)
      and identical(@supper, old @supper)
  }

  claim if old @supper is some(meal) and not meal.has_ended() { @lingered == 0 }

  is_over = @supper?.has_ended() else (@progress() == :gone_out)
  @lingered = if is_over and @player is none { @lingered + 1 } else { 0 }
  longest = if @was_played { played_lingering_ticks } else { lingering_ticks }
  if @lingered > longest { @close() }

  @closing = @closing.map(ticks => ticks + 1)
  if @closing == fade_ticks {
    fan_in_window = @to_window(@fan.at)
    self = World {
      ..World(@seed +% 1),
      aspect: @aspect,
      player: @player,
      was_played: @player is not none,
    }

    @carry_fan(fan_in_window)
  }
}
