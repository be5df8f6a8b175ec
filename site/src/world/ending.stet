// How an evening ends: it waits once it's over, then it fades, and the next one takes its place.
part of world

// Once there's no more to light or cook, the evening closes if it's left alone for this long. A
// picture that the player had a hand in stays for longer.
const lingering_ticks = 40 * ticks_per_second
const played_lingering_ticks = 5 * 60 * ticks_per_second

// One evening fades out, and the next fades in, in this long each.
const fade_ticks = 45

// `was_played` says whether the player has had the fan this evening. `lingered` counts the ticks
// for which it's been over with nobody playing, and `closing` those since it began to fade.
type Ending { was_played: Bool = false, lingered: Int = 0, closing: Int? = none }

fn World.is_over(self) -> Bool { @supper?.has_ended() else (@progress() == :gone_out) }

// Counts the wait, and closes the evening once that's long enough.
fn World.tick_wait(edit self) {
  claim identical(self, World { ..old self, ending: @ending })
  claim @ending.closing == old @ending.closing or @ending.closing == 0
  claim if old @supper is some(meal) and not meal.has_ended() { @ending.lingered == 0 }

  @ending.lingered = if @is_over() and @player is none { @ending.lingered + 1 } else { 0 }
  longest = if @ending.was_played { played_lingering_ticks } else { lingering_ticks }
  if @ending.lingered > longest { @close() }
}

// Fades to a new evening, with new charcoal. A fade that has begun goes on as it was.
pub fn World.close(edit self) { @ending.closing = @ending.closing else 0 }

fn Ending.tick_fade(edit self) { @closing = @closing.map(ticks => ticks + 1) }

fn Ending.has_faded(self) -> Bool { @closing == fade_ticks }

// How much of the picture shows, from 0 between two evenings to 1.
pub fn World.brightness(self) -> F32 {
  F32(min(@ticks, fade_ticks - (@ending.closing else 0))) / F32(fade_ticks)
}

// Only the window and the player's hand last from one evening to the next.
fn World.next_evening(self) -> World {
  claim result.ending.lingered == 0

  fresh = World(@seed +% 1)
  var next = World {
    ..fresh,
    camera: @camera,
    aspect: @aspect,
    player: @player,
    ending: Ending { was_played: @player is not none },
  }

  // The camera cuts back to the first grill, and takes along a fan that's being held.
  if @player is not none { next.fan.at = @fan.at }
  next.reframe(fresh.camera, @aspect)
  next
}
