import ./wind { Gust }

test "smoke rises only from a grill that has some heat, and doesn't pile up" {
  var smoke = Smoke()
  for _ in 0..1200 { smoke.tick(Fire(), Wind(0)) }
  expect 30 < smoke.puffs.size < 45
  expect smoke.puffs.all(puff => puff.age > 0.2 or puff.at.x.abs() < 1)
  expect smoke.puffs[0].at.y < -2
}

test "a gust carries smoke along" {
  var calm = Smoke(), blown = Smoke(), wind = Wind(0)
  wind.blow(Gust { at: vec2(0, -1), velocity: vec2(-5, 0), radius: 3 })
  for _ in 0..40 {
    calm.tick(Fire(), Wind(0))
    blown.tick(Fire(), wind)
  }

  expect blown.puffs[0].at.x < calm.puffs[0].at.x - 0.5
}
