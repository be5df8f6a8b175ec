// When supper begins, and whose food is tended first.
part of world

fn World.tick_supper(edit self) {
  claim identical(self, World { ..old self, supper: @supper })
  claim if old @supper is some(earlier) { @supper is some(meal) and meal.comes_after(earlier) }
  claim (@supper is not none) == every grill in @fire.grills { grill.state != :cold }

  if edit @supper is some(meal) {
    meal.tick(@fire)
  } else if @fire.grills.all(grill => grill.state != :cold) {
    @supper = Supper(@seed, @ticks)
  }
}

// The grill of whoever has waited longest.
fn World.longest_wait(self) -> GrillId? { (try @supper).orders().first()?.grill }
