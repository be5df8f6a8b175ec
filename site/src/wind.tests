const origin = vec2(0, -2)

test "a gust travels the way that it was blown, and dies away" {
  var wind = Wind(0)
  wind.blow(Gust { at: origin, velocity: vec2(6, 0) })
  for _ in 0..30 { wind.tick() }
  expect wind.at(origin + vec2(1.5, 0)).stir > 2
  expect wind.at(origin - vec2(1.5, 0)).stir == 0

  for _ in 0..120 { wind.tick() }
  expect wind.gusts.is_empty()
}

test "opposite gusts stir the air without moving it" {
  var wind = Wind(0)
  wind.blow(Gust { at: origin, velocity: vec2(4, 0) })
  wind.blow(Gust { at: origin, velocity: vec2(-4, 0) })
  expect wind.at(origin) == Draft { velocity: wind.breeze(origin), stir: 4 }
}
