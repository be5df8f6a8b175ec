import ./kitchen { burn_out, land_embers }

test "the weights are in kilograms" {
  var fire = Fire()
  for _ in 0..12_345 { fire.tick_grill(0, [0; 4]) }
  expect "{of(fire).unburned} {of(fire).spent}" == "88.77 1.23"

  burn_out(edit fire, 0)
  expect "{of(fire).unburned} {of(fire).spent}" == "75.00 15.00"
}

test "the gauge shows the hottest place of the next grill, and not their sum" {
  var fire = Fire()
  land_embers(edit fire, 1, 2)
  land_embers(edit fire, 1, 5, place: 3)
  expect of(fire).warmth == 28
}
