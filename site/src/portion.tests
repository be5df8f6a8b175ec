fn Portion.after(self, ticks: Int, heat: Heat) -> Portion {
  var held = self
  for _ in 0..ticks { held = held.after_tick(heat) }
  held
}

test "a portion is done on its 300th tick at 1,000 degrees, and on its 215th at 1,200" {
  expect raw.after(299, 1000) == :cooking(149_500, 0) and raw.after(300, 1000) == :done
  expect raw.after(214, 1200) == :cooking(149_800, 0) and raw.after(215, 1200) == :done
}

test "at 1,201 it's burnt on its 60th tick, and a raw one is there 120 ticks later" {
  expect raw.after(59, 1201) == :cooking(41_359, 59) and raw.after(60, 1201) == :burnt(0)
  expect raw.after(179, 1201) == :burnt(119) and raw.after(180, 1201) == :cooking(0, 0)
}

test "a bed at rest cooks slowly, and a cooler one takes no points away" {
  expect raw.after(60, 560) == :cooking(3600, 0)
  expect raw.after(60, 560).after(60, each(0, 499, 500)) == :cooking(3600, 0)
}

test "the 60th hot tick burns a portion that it would have finished, but one that's done is safe" {
  nearly = raw.after(59, 1500).after(181, 1000)
  expect nearly == :cooking(149_500, 59)
  expect nearly.after(1, 1000) == :done and nearly.after(1, 1000).after(300, 1500) == :done
  expect nearly.after(1, 1300) == :burnt(0)
}
