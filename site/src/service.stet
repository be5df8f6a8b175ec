// The figures that the page shows about supper. words.stet has the sentences.
import ./clock { ticks_per_second }
import ./customer { Order }
import ./fire { GrillId }
import ./report { Kilograms }
import ./supper { Counts, Supper }

// A wave's heat can peak for only a few ticks, so a warning stays this long, to be read.
const warning_ticks = ticks_per_second / 2

pub data Outcome { served: Int, burnt: Int, lighting_seconds: Int, spent: Kilograms }

// `waited_at` has the grills where someone waits, beginning with the longest wait, and `too_hot` is
// the first of them with a portion that was too hot lately. There's an `outcome` once supper has
// ended.
pub data Service { counts: Counts, waited_at: List<GrillId>, too_hot: GrillId?, outcome: Outcome? }

pub fn of(meal: Supper) -> Service {
  claim result.counts == meal.counts()
  claim (result.outcome is not none) == meal.has_ended()

  // A warning is for the earliest order that was too hot in the last half second, and nothing else.
  claim result.too_hot
    == meal.orders()
      .first_where(it => it.too_hot_at is some(then) and meal.ticks < then + 30)?.grill

  orders = meal.orders()
  Service {
    counts: meal.counts(),
    waited_at: orders.map(order => order.grill),
    too_hot: orders.first_where(order => needs_warning(order, meal.ticks))?.grill,
    outcome: outcome_of(meal),
  }
}

fn outcome_of(meal: Supper) -> Outcome? {
  spent = try meal.spent_by_end
  Outcome {
    served: meal.counts().served,
    burnt: meal.burnt,
    lighting_seconds: meal.lighting_ticks / ticks_per_second,
    spent: report.rounded_down(spent),
  }
}

pub fn Outcome.lighting_time(self) -> Text {
  "{@lighting_seconds / 60}:{(@lighting_seconds % 60).zero_pad(2)}"
}

fn needs_warning(order: Order, now: Size) -> Bool {
  order.too_hot_at is some(then) and now - then < warning_ticks
}
