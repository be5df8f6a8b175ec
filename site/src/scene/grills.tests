import shading { Camera2d }

const dusk = Light {
  time: 0,
  view: Camera2d { top_left: vec2(-5, -5), size: vec2(10, 6.4) },
  pixel: 0.01,
  night: 0,
  open_for: 0,
  fires: [0; grill_count],
  lamps: [0; grill_count],
}

test "a grill that has burned out has sunk to a bed of pale ash" {
  var fire = Fire()
  while fire.grills[0].peak_heat() > 0 { fire.tick_grill(0, [20; place_count]) }
  (spent, fresh) = (troughs(fire)[0], troughs(fire)[1])

  (top, vent) = (vec2(0, 0.015), vec2(0.17, 0.21))
  expect spent.color_at(dusk, spent.center + top).a == 0
  expect fresh.color_at(dusk, fresh.center + top).a == 1
  expect spent.color_at(dusk, spent.center + vent).b
    > fresh.color_at(dusk, fresh.center + vent).b * 1.5
}
