import ./fire { GrillId }
import ./service { Outcome }
import ./supper { Counts }

const steady = Service {
  counts: Counts { served: 4, waiting: 2, left_hungry: 1, to_come: 23 },
  waited_at: [2, 0],
  too_hot: none,
  outcome: none,
}

test "a screen reader is told the advice and the counts, and a warning sooner than other news" {
  var announcer = Announcer()
  announcer.follow(steady, 100)
  first = copy announcer.words
  expect first
    == "The octopus order has waited longest. Fan it steadily. "
      + "4 served, 2 waiting, 1 left hungry, 23 to come."

  announcer.follow(Service { ..steady, waited_at: [0] }, 103)
  expect announcer.words == first
  announcer.follow(Service { ..steady, too_hot: 0 }, 103)
  expect announcer.words.contains("Ease off the mishkaki!")
  announcer.follow(Service { ..steady, waited_at: [0] }, 113)
  expect announcer.words.starts_with("The mishkaki order has waited longest. Fan it steadily.")
}

test "however the panel flickers, it speaks at most twice in 13 seconds" (hot: [GrillId?; 7]) {
  var announcer = Announcer(), spoke_at = List<Int>()
  for quarter in 0..140 * 4 {
    counts = Counts { ..steady.counts, served: quarter }
    before = copy announcer.words
    announcer.follow(Service { ..steady, counts, too_hot: hot[quarter % 7] }, F32(quarter) / 4)
    if announcer.words != before { spoke_at.push(quarter) }
  }

  expect spoke_at.size >= 14
  for k in 2..spoke_at.size { expect spoke_at[k] - spoke_at[k - 2] >= 13 * 4 }
}

test "the result is told at once, and a new evening has nothing to tell" {
  var announcer = Announcer()
  announcer.follow(steady, 100)
  outcome = Outcome { served: 27, burnt: 1, lighting_seconds: 96, spent: 18.5 }
  announcer.follow(Service { ..steady, outcome }, 101)
  expect announcer.words
    == "Supper is over. 27 of 30 served, 1 portion burnt, row lit in 1:36, 18.50 kg of charcoal spent."

  announcer.follow(none, 0)
  expect announcer == Announcer()
}
