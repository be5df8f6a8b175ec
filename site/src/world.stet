// One evening at the market. Nothing here needs a GPU, and scene/picture.stet draws it.
import shading { Camera2d, Vec2, vec2 }
import ./camera { Camera }
import ./clock
import ./ember { Air }
import ./fan { Fan, Hand }
import ./fire { Fire, grill_count }
import ./grill { place_count }
import ./row
import ./sparks { Sparks }
import ./wind { Wind }

// `player` is the player's hand, whose place runs from (0, 0) to (1, 1) across the window.
pub type World {
  pub readonly fire: Fire = Fire(),
  pub readonly fan: Fan = Fan { at: vec2(-0.9, -1.2) },
  pub readonly sparks: Sparks = Sparks(1),
  pub readonly night: F32 = 0,
  ticks: Int = 0,
  wind: Wind = Wind(0),
  player: Hand? = none,
  camera: Camera = Camera { center: 1.4, span: 6 },
  aspect: F32 = 1.6,
}

pub fn World.new() -> World { World {} }

// `aspect` is the window's width over its height.
pub fn World.resize(edit self, aspect: F32) { @aspect = aspect }

// The seconds since the evening began.
pub fn World.time(self) -> F32 { clock.seconds(@ticks) }

pub fn World.view(self) -> Camera2d { @camera.view(@aspect) }

fn World.from_window(self, at: Vec2) -> Vec2 { @view().top_left + at * @view().size }

pub fn World.move_hand(edit self, hand: Hand) {
  // A hand that has just taken the fan hasn't swept through the air on its way there.
  if @player is none { @fan.at = @from_window(hand.at) }
  @player = hand
}

pub fn World.tick(edit self) {
  @ticks += 1
  if @player is some(hand) {
    @fan.follow(Hand { ..hand, at: @from_window(hand.at) }, edit @wind)
  }

  @wind.tick()
  @tick_grills()
  @sparks.tick(edit @fire, @wind)
}

fn World.tick_grills(edit self) {
  for id in 0..grill_count {
    var airs: [Air; place_count] = [0; place_count]
    for place in 0..place_count {
      airs[place] =
        (@wind.at(row.place_center(id, place)).stir * 6.5).to_int_clamped(0, ember.max_air)
      @sparks.throw(edit @fire, id, place, airs[place])
    }

    @fire.tick_grill(id, airs)
  }
}
