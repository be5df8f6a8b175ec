// The scoops that the player asks for.
part of world

// Gives a grill a scoop of the fallen charcoal, if there's any and a grill is burning.
pub fn World.scoop(edit self) {
  // The fan, the camera, the food and the evening's wait are all as they were.
  claim identical(self, World { ..old self, fire: @fire, scoops: @scoops })

  if @fire.scoop() is some(given) { @scoops.add(given, @ticks) }
}

// The scoops of the last two seconds, ending with the latest.
pub fn World.recent_scoops(self) -> List<Tipped> { @scoops.recent(@ticks) }
