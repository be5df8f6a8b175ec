# Sparks over the Night Market

This is a small game, which also plays itself. Six charcoal grills stand on a quay in Zanzibar at dusk, and only the first is lit. You fan it, and send embers along the row to light the others. Their paths stay in the sky, as in a long exposure. Then thirty customers come, and you cook their supper with the same fan.

It's written in Stet, and it needs a browser that has WebGPU.

## The three rules

These come from SPEC.md, and all three are proved, however the fire is fanned.

1. **Every unit of charcoal is either unburned or recorded as spent.** What's in the grills, in the air, fallen and spent always comes to 90 kg, and what's spent never goes down. When an ember splits, the two pieces weigh what it did, and each is as hot as it was.
2. **A cold grill catches only when enough heat lands in one place.** It catches exactly when a landing brings one of its four places to 1,000 degrees. A landing warms only the place that it's in, and nothing else warms a cold grill.
3. **A dead ember never glows again.** It's dead once it's under 300 degrees or has no charcoal.

## Run it

    stet run      # builds it, and serves it at http://127.0.0.1:8080
    stet prove    # proves the claims
    stet test     # runs the tests, which need Chromium and take about 10 minutes

The first evening always goes the same way if you leave it alone. Supper ends after 3:55, with "16 of 30" served, 3 portions burnt, the row lit in "1:36" and "20.58 kg" spent. This plays that evening without a browser:

```sh
stet eval site/src/world.stet <<'END'
import ./service
fn result_of(evening: u16) -> service.Outcome? {
  var world = World(evening)
  while world.supper?.has_ended() != true { world.tick() }
  service.of(try world.supper).outcome
}
result_of(1)
END
```

It prints:

    result_of(1) => some(Outcome { served: 16, burnt: 3, lighting_seconds: 96, spent: 20.58 })

## Play an evening

| To | Do this |
|-|-|
| Wave the fan | Move the pointer or a finger, or hold the arrow keys |
| Flutter it, which blows along the row | Press and hold, or hold F. The wrist tires, so short bouts do more |
| Give a grill a scoop of the fallen charcoal | Press S, or its button |
| See the whole row | Press W, or its button |
| Begin a new evening | Press N, or its button |

**First, light the row.** Fan the newest fire, and watch where its embers come down. When the next grill catches, its lamp comes on, its cook cheers and people gather. The gaps widen along the row, and a grill that's fanned for too long runs out of charcoal.

**Then cook supper.** Fan steadily under each order, and ease off before it burns. A customer's sign has a gauge for each portion, which fills as it cooks and is red while it's too hot. It becomes a green check mark when the portion is done, and a red cross while it's burnt. The bar below is their time left, and is red for the last five seconds. Portions that are done wait on plates under the grill.

**Or just watch.** If you keep still for eight seconds, the fan carries on by itself.

## The other rules

Time moves in ticks, 60 to a second. Charcoal is counted in whole milligrams, and heat in whole degrees.

Under each subject, what's proved comes first, and then what's only tested. All of the proofs share two gaps. They say what a tick does to a grill, an ember or supper, but that each of those gets its tick is only tested. And they stop short of the page, so reading input, drawing the picture and showing the panel are only tested. No rule rests on a check at run time, though a few sums and counters are checked for overflow.

### The fire

These are proved:

- Only what burns is recorded as spent. An ember's charcoal comes out of the grill that it left, and all that remains of it goes to the grill that it lands in. If it dies or misses, what remains has fallen, and only a scoop takes that up again, as unlit charcoal.
- More air makes an ember hotter and uses more of it, unless none is left either way. The same goes for the place that's fanned in a burning grill.
- No single ember can light a place that's under 800 degrees.
- A grill that has caught is never cold again. After each tick, a stall is marked to have its lamp and its people exactly when its grill has caught.
- A grill burns out on the tick that leaves it with no charcoal, and nothing relights or warms it. It cools fast enough to have no heat in five seconds, and slowly enough for a bed that was at rest to glow for half a second.
- Once no grill is burning and no ember is alive, no grill catches.

These are only tested:

- The fan's gusts stir the air at the coals and the embers, the wrist tires and recovers, and a grill can be lit by hand.
- A crumb brings less heat than a lump, and a cold grill loses 20 degrees a second.
- A grill that burns out is drawn dimming to plain ash, with no glow, no light cast and no new smoke.

### Embers in flight

These are proved, whatever path the wind gives them:

- Each live ember is in the air exactly once, and no dead one is. No live one is put out in mid-air, even a chip that has just split off.
- An ember lands exactly when it comes down alive on the top of a bed, in the place that's under it at the end of that tick, to within a millimeter. It passes in front of the rest of a grill, so it can rise past a bed and then land on it.
- Its path is kept exactly when that grill was cold. The path runs without a break from a grill's coals, through any splits, and stays at least until the evening begins to fade.
- An ember feels air relative to its own motion, so a gust that travels with it can give it less. In the same wind, air that's stirred harder by a meter a second or more leaves it hotter and lighter, unless it already had all the air that it can take, or none of it is left. That's for speeds up to 100 meters a second.

These are only tested:

- Embers are thrown from the place that's fanned, and split more often when they're hot.
- Heavy ones fall short, light ones die on the way, and only light, hot ones climb.

### Supper

These are proved, whatever the fire does:

- Supper begins on the tick that the last cold grill catches, so a fire that goes out sooner has no supper and no result. It can only read the fire, so food takes no heat or charcoal, and stops no ember.
- Thirty customers come, one every 4 seconds, the first after 4. They order only at a burning grill, and no two wait at one. If every grill burns out, those still to come leave hungry at once.
- Each is exactly one of served, waiting, left hungry or to come, and the panel's four counts add up to 30. One who's served or gone stays so, until the evening fades.
- The portions go on raw, one over each of the bed's places, from the left. From the next tick, each gains a point on each tick for each degree that its place is over 500. It's never done with fewer than 150,000 points, and nothing harms one that's done.
- On its 60th tick over 1,200 degrees, in a row or not, a portion is burnt, even if that tick would have finished it. A raw one replaces it 2 seconds later.
- A customer is served exactly when all their portions are done, so nobody gets anything raw or burnt, or less than they ordered. Failing that, they leave hungry after 20 seconds or when their grill burns out, and their food is cleared away. Serving wins a tie, so a grill's last tick can still finish an order.
- Supper ends exactly when all thirty are served or gone. Its record of who was served, the portions burnt, the time that lighting the row took and the charcoal spent by then stays fixed until the evening fades.

These are only tested:

- A customer picks a free grill and one to four portions of its dish at random, by the evening's number, and can have a grill that was left on that same tick. If none is free, they leave hungry at once.
- A portion is done as soon as it has 150,000 points.
- Each customer is counted under the right heading, and the result's four figures are right. Its time is rounded down to a second, and its charcoal to 10 g.
- On evenings 1 and 2, a wave 10 cm over the bed, once a second and 0.8 meters each way, serves at least 27 and burns at most 5. One that's twice a second and 0.6 meters each way serves fewer, and burns at least 20. Frantic waving needn't always lose, though. At other heights and timings the slow wave burned up to 16, and the fast one as few as 3.

### A scoop of charcoal

These are proved:

- A scoop takes 500 g of what has fallen this evening, or all of it if there's less, and gives just that to the burning grill that has least. The leftmost wins a tie.
- There's a scoop to give exactly when a grill is burning and some charcoal has fallen.
- It changes no heat, no ember and nothing that's spent. It leaves the fan, the wind, the camera, supper and the evening's wait as they were.
- The idle fan never scoops.

These are only tested:

- Each press, at any stage of an evening, asks for one scoop and does nothing else, and there's none without a press. The charcoal then burns like the rest of the bed. Left alone, evening 1 takes about a minute to drop its first 500 g.
- Each scoop's dark lumps tumble into its grill, which may be out of view.
- For two seconds the panel speaks of the latest scoop, as in "500 g for the corn grill", and moves or covers no other words. The weight is rounded down to a gram, or is in milligrams if it's less than one.

### The end of an evening

An evening is over once its supper has ended, or its fire has gone out without one. It then waits, and fades into a new evening, in which everything starts afresh. N and a reload begin anew without asking.

It's proved that an evening never begins to fade by itself during supper, while the player has the fan, or while there's a cold grill and anything is alight. It's also proved that once the player has had the fan, it doesn't fade by itself until it has waited five minutes without them. The wait starts afresh whenever they take the fan.

It's only tested that the wait runs only while the evening is over, and that the evening does fade then, after five minutes or, if nobody has had the fan, 40 seconds. A fan that's still in the player's hand as an evening begins counts for that evening too.

### The idle fan

This is only tested. It plays by the same rules as you do, and badly enough to be beaten.

- It usually lights the row in one and a half to three minutes, which is tested on 24 evenings. Measured once on evenings 1 to 1,000, it lit every one, in 76 to 229 seconds, and 19 in 20 took from 90 to 180.
- It serves from 10 to 25 on evenings 1 to 12, whose rows it lights on ticks that the tests give. Measured once on evenings 1 to 100, it served from 9 to 21.

### The camera

It's proved that the view that "Whole row" aims for shows all six grills, in any window up to 10,000 times as wide as it's tall, or as tall as it's wide. The rest is only tested.

- With "Whole row" on, the camera gets to that view, and then keeps still.
- With it off, the camera follows the fire along the row, and draws back once the row is lit.
- A window that's taller than it's wide is too narrow for the row, so there the camera stays closer. In supper it goes to whoever has waited longest, and keeps still when nobody waits. Once the evening is over, it drifts along the row.

### The panel

These are proved of what's worked out for the panel:

- The weights that are unburned and spent add up to 90.00 kg.
- While there's a cold grill and a burning one, it asks for the first cold one, and its gauge has the heat of that grill's hottest place.
- Exactly when neither grill beside that one is burning, the advice is, for example, "The prawn grill is far from any fire. Try a new evening."
- The headline is "Karibu! The market is open" exactly when every grill has caught and at least one is burning. While nobody waits, the advice is then to fan any grill you like.
- Its figures say that the fire has gone out exactly when a grill is still cold and nothing is alight, and that the last grill has burned out exactly when all six have.
- A headline is marked as one that a low window may leave out exactly when a grill is burning.
- Supper's warning is for the earliest waiting order that was too hot in the last half second, counting the tick on which raw food is put on. There's none if there's no such order.

These are only tested:

- A grill that's far from any fire can still catch, and the headline, the gauge and the evening's wait are as usual.
- "The last embers are in the air", "The fire has gone out" and "The last grill has burned out" show above their advice in every window. One that's 480 pixels high or less leaves out the other headlines.
- In supper, the panel marks the flames where someone waits. The orders are taken from the earliest, so the advice names the dish of whoever has waited longest. It says to fan steadily, or to ease off the dish that the warning is for. The counts stay under the result.
- A screen reader can read the panel at any time. It's told the headline, the advice until supper, and each scoop, even in the same words. In supper it's told the advice and the counts every 10 seconds while someone waits, and the result at once. A first warning can follow other news after 3 seconds.
- In any window from 280 by 256 pixels up, all that the panel shows is inside, with no words over others and none under 12 pixels. That's tried in 82 sizes at each stage of an evening, with the fonts that the tests' Chromium has.

### The controls

All of this is only tested.

- The fan flutters exactly while F, the main mouse button or a finger is held, and the first finger down keeps it.
- A still hand makes no gust when the picture moves under it, and nor does a finger that's put down somewhere new.
- Each press of a button acts exactly once, by finger, mouse, Enter, Space or its letter, however long it's held and whatever other fingers are doing. A finger on the picture keeps the fan meanwhile. A finger has to come down on the button and lift from it, so one that slides on or off presses nothing.
- F, S, W and N work in any alphabet. A key that types a Latin letter goes by that letter, and one that types a letter of another alphabet counts as the letter in its place on a US keyboard. Ctrl, Alt and Meta leave the key to the browser.
- The buttons show only their icons in a window that's 576 pixels wide or less. The hint about keys is left out at 832 or less, and on a touch screen.

### The picture

The tests look in the picture for the sky, the town, a dhow, a palm, the grills, the stalls, the people, a cat, the fan, embers and their streaks, smoke, kept paths, reflections, star trails, a customer, their sign, raw and burnt food, and a scoop's lumps. The six dishes, browning, spitting, the plates and dark smoke are only tested before they're drawn.

## Its limits

- The panel needs a window that's at least 280 pixels wide and 256 high, and in the smallest it lies over the grills.
- W does nothing where its place types no letter, as on a Hebrew keyboard. The "Whole row" button still works.
- With two mouse buttons down, the flutter follows the first, until both are let go.
- The icons are hard to see in a light high-contrast theme.
- It has only been drawn on Chromium's software GPU, so its frame rate on a real one hasn't been measured. Touch has only been emulated, and no real screen reader has been tried. Other keyboards' keys, and the other mouse buttons, are passed straight to the code that reads them.

## The code

It's all in site/src, apart from site/style.css.

- **The fire's rules** are in ember.stet, grill.stet and fire.stet. Other modules can't write a Fire's fields, so those rules hold whatever the wind and the flight do.
- **The claims about flight** are on `Sparks.move` in sparks.stet, and in flight.stet, exposure.stet and row.stet. app.stet lets no other code burn, land or drop an ember, or keep a path.
- **Supper** is in portion.stet, customer.stet and supper.stet.
- **A scoop** is `Fire.scoop`, and scoops.stet remembers each one to be shown.
- **An evening** is world.stet, which ticks everything else. Its parts in world/ have the player's hand, the view, supper, scoops and the ending. It needs no GPU, so an evening outlasts the loss of one.
- **The picture** starts at scene/picture.stet. There are no images. The backdrop is one shader, and the people, stalls, food, signs and palms are put together from the rods and slabs of scene/shapes.stet.
- **The panel** is panel.stet. report.stet and service.stet work out its figures, words.stet has its sentences, and announcer.stet has what's read out in supper.
- **The page** is app.stet, with controls.stet for input, button.stet for taps, grip.stet for what the player is holding, and keyboard.stet for other alphabets.
- **The tests** are beside what they test, and share the fires in kitchen.tests. Those that open the page are app.tests, input.tests, button.tests, panel.tests and scene/picture.tests. They play through viewer.tests, read the panel through readout.tests, and check that it fits through layout.tests.

The page uses Stet's look, its icons and widgets/shortcuts. It leaves out extra/zoomable and extra/gestures, because dragging waves the fan and the camera moves by itself. The buttons don't use gestures' taps either, since those can't cancel the browser's own click. It leaves out widgets/toasts, because a scoop's words belong in the panel, and go by the evening's clock. The counts and the result are a few figures each, and not tables. The arrows and F have their own handlers, because a shortcut doesn't say when its key is let go.
