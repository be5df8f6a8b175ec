// How one ember moves. Its charcoal and its heat are in the Fire, under its id.
import shading { Vec2, sqrt, vec2 }
import ./clock { tick_seconds }
import ./ember { Air, Ember, max_air }
import ./exposure { Stroke }
import ./fire { EmberId }
import ./wind { Draft }

// In meters a second squared. It's far weaker than the real thing, so that there's time to help.
pub const gravity: F32 = 3.1

// `path` goes back to the grill that the ember left, through any splits, and ends at `traced_to`.
pub data Spark { id: EmberId, at: Vec2, velocity: Vec2, traced_to: Vec2, path: List<Stroke> = [] }

pub spec fn Spark.has_whole_path(self) -> Bool { exposure.leads_from_coals(@path, @traced_to) }

pub fn Spark.new(id: EmberId, at: Vec2, velocity: Vec2) -> Spark {
  Spark { id, at, velocity, traced_to: at }
}

// How wide an ember is, compared with a middling one.
pub fn size_of(flying: Ember) -> F32 { sqrt((F32(flying.charcoal) + 120) / 1500) }

// The air that an ember feels. One that drifts along with the wind feels almost none.
pub fn Spark.air_in(self, draft: Draft) -> Air {
  ((draft.velocity - @velocity).length() * 4.2 + draft.stir * 1.6 + 1).to_int_clamped(0, max_air)
}

// In the same wind, an ember that the fan stirs harder by a meter a second or more ends the tick
// hotter and lighter, unless it had all the air that it can take, or nothing is left of it.
pub proof fn fanning_heats_and_consumes(spark: Spark, flying: Ember, draft: Draft, stir: F32) {
  require 0 <= (draft.velocity - spark.velocity).length() <= 100
  require 0 <= draft.stir <= 100 and draft.stir + 1 <= stir <= 100
  require spark.air_in(draft) < max_air

  spec calm = flying.after_tick(spark.air_in(draft))
  spec fanned = flying.after_tick(spark.air_in(Draft { velocity: draft.velocity, stir }))

  claim fanned.heat > calm.heat
  claim fanned.charcoal < calm.charcoal or fanned.charcoal == calm.charcoal == 0
}

// The wind's drag and the ember's own heat both count for more as it burns lighter.
pub fn Spark.fly(edit self, flying: Ember, draft: Draft) {
  size = size_of(flying)
  drag = (draft.velocity - @velocity) * (1.05 / size.pow(1.4))
  lift = F32(flying.heat) / 1000 * 1.7 / size
  @velocity += (drag + vec2(0, gravity - lift)) * tick_seconds
  @at += @velocity * tick_seconds
}

// Where one tick's flight would take the spark, which lets a claim say where it comes down.
pub fn Spark.next_at(self, flying: Ember, draft: Draft) -> Vec2 {
  var flown = copy self
  flown.fly(flying, draft)
  flown.at
}

// An ember that hits the paving skips off it, unless it's too slow. This returns whether it did.
pub fn Spark.bounce(edit self) -> Bool {
  if @velocity.y < 0.5 { return false }
  @at.y = 0
  @velocity *= vec2(0.6, -0.42)
  true
}

// Brings the path up to date, and returns the stroke that was added.
pub fn Spark.trace(edit self, flying: Ember, now: F32) -> Stroke {
  stroke = Stroke {
    from: @traced_to,
    to: @at,
    heat: F32(flying.heat),
    size: size_of(flying),
    time: now,
  }

  @path.push(stroke)
  @traced_to = @at
  stroke
}
