# Sparks over the Night Market

Six charcoal grills stand on a quay in Zanzibar at dusk, and only the first is lit. Fan it, and embers rise, burn lighter, climb on their own heat and split. Heavy ones fall short, and light ones die on the way. Land enough live ones in one part of the next grill and it catches: its lamp comes on, its cook cheers and people gather. The path of every ember that landed alive in a cold grill stays in the sky. Once the whole row is lit, the camera draws back to show the long exposure, and supper begins: thirty customers come, and you cook for them with the fan.

| To | Do this |
|-|-|
| Wave the fan | Move the pointer or a finger, or hold the arrow keys |
| Flutter it, which blows along the row | Press and hold, or hold F. The wrist tires, so short bouts do more |
| Give a grill a scoop of the fallen charcoal | Press S, or its button |
| See the whole row | Press W, or its button |
| Begin a new evening | Press N, or its button |

The gaps widen along the row, and a grill that's fanned for too long runs out of charcoal. If you keep still for eight seconds, the fan carries on by itself, and usually lights the row in one and a half to three minutes. An evening that's over and is left alone fades into a new one, with new charcoal.

It's written in Stet, and needs a browser that has WebGPU.

    stet run      # builds it, and serves it at http://127.0.0.1:8080
    stet prove    # proves the claims
    stet test     # runs the tests. Those that look at the picture need Chromium, and take about 20 minutes

## How an evening goes

SPEC.md leaves these open, and the owner has decided them.

- **"Whole row" shows all six grills,** in a window of any shape, and the view keeps still once the camera has settled. With it off, an evening that's over is seen from closer in a tall window, and the view drifts along the row.
- **The market is open only while a grill is burning.** Once all six have burned out, the panel says "The last grill has burned out", and the evening is over.
- **A grill with no fire beside it is said to be far from any.** While the panel asks for a grill and neither grill beside that one is burning, the advice is, for example, "The prawn grill is far from any fire. Try a new evening." The headline, the gauge and the evening's wait are as usual, and the grill can still catch.
- **Every window says why no grill is burning.** "The last embers are in the air", "The fire has gone out" and "The last grill has burned out" show above their advice, and are given to a screen reader. A window that's 480 pixels high or less leaves out the other headlines.
- **A grill that burns out dims, and is plain ash within five seconds,** with no glow, no light cast and no new smoke. Its stall keeps its lamp and its people. A cold grill loses 20 degrees a second.
- **Each press of a button acts exactly once,** whatever other fingers are doing, and a finger on the picture keeps the fan meanwhile. A finger presses a button by coming down on it and lifting from it, so one that slides on or off presses nothing.
- **F, S, W and N work in any alphabet.** A key that types a Latin letter goes by that letter. One that types a letter of another alphabet counts as the letter in its place on a US keyboard. Ctrl, Alt and Meta leave the key to the browser.
- **An evening that's over waits five minutes if the player has had the fan** at any moment of it, and 40 seconds if nobody has, and then fades into a new one. The wait runs only while the fan carries on by itself, and starts afresh if the player takes it again. A fan that's still in the player's hand as an evening begins counts for that evening too. N and a reload begin anew without asking.
- **An ember feels air relative to its own motion,** so a gust that travels with it can give it less.
- **Only the top of a bed stops an ember.** It passes in front of the rest of a grill, so it can rise past a bed from below and then land on it.

## Supper

It begins when the last cold grill catches. An evening whose fire goes out before that has no supper and no result, and a new evening clears everything. The owner has decided all of these.

- **Thirty customers come,** one every 4 seconds, the first after 4. Each picks at random, by the evening's number, a burning grill where nobody is waiting, and orders one to four portions of its dish. If there's no such grill, they leave hungry at once.
- **They're served as soon as all their portions are done.** They leave hungry after 20 seconds, or when their grill burns out, and their food is cleared away. Serving wins a tie with leaving.
- **The portions go on raw,** one over each of the bed's places, from the left. On each tick, of which there are 60 a second, a portion gains a point for each degree that its place is over 500. At 150,000 it's done, and is set aside where it can't burn.
- **On its 60th tick over 1,200 degrees a portion is burnt,** in a row or not, even if that tick would have finished it. A raw one replaces it 2 seconds later. Food takes no heat or charcoal, and stops no ember.
- **The panel** counts "Served", "Waiting", "Left hungry" and "To come", and marks the flames where someone waits. Its advice names the dish of whoever has waited longest and says to fan steadily, or to ease off while any portion is too hot.
- **A window too narrow for the row** goes to whoever has waited longest, and keeps still when nobody waits, unless "Whole row" is on.
- **The idle fan cooks too,** by the same rules, and badly enough to be beaten.
- **Supper ends when all thirty are served or gone.** If the last grill burns out, those still to come count as left hungry at once. The result is how many were served, the portions burnt, the time that lighting the row took, and the charcoal spent by then. It stays fixed until the evening fades.
- **An evening isn't over during supper,** so its wait of 40 seconds or five minutes starts only afterwards.
- **The tick on which a grill burns out is its last to cook,** so it can still finish an order. A portion's first is the one after it's ordered.
- **A newcomer can have a grill that was left on that same tick.**
- **"Ease off" names the dish that's too hot,** and stays until half a second after that dish was last too hot, so that it can be read. It goes sooner only when its customer goes, or when an earlier order's warning takes its place. While nobody waits, the advice is the open market's usual one.
- **A screen reader can read the panel at any time.** It's told the advice and the counts every 10 seconds while someone waits, and the result at once. A first warning can follow other news after 3 seconds.
- **A window is too narrow for the row if it's taller than it's wide,** which is also when the view drifts.
- **The counts stay under the result.** Its time is rounded down to a second, and its charcoal to 10 g.
- **Frantic waving needn't always lose** to a steady wave.

A customer's sign has a gauge for each portion, which fills as it cooks and is red while it's too hot. It becomes a green check mark when the portion is done, and a red cross while it's burnt. The bar below is their time left. Portions that are done wait on plates under the grill.

## A scoop of charcoal

What's left of an ember that dies or misses falls on the quay, and can be swept up and used. The owner has decided all of these.

- **Each press takes 500 g of what has fallen this evening,** and tips it into the burning grill that has the least charcoal. The leftmost wins a tie. A key that's held down counts once.
- **It then burns like the rest of that bed.** It makes no place hotter or cooler, and doesn't disturb the food.
- **It works while the row is being lit, in supper and afterwards.** If no grill is burning, a press does nothing.
- **Dark lumps tumble into that grill.** For two seconds the panel also says, for example, "500 g for the corn grill", which a screen reader is told too. The advice stays readable meanwhile.
- **A press doesn't move or take the fan, move the camera, or change an evening's wait.** The idle fan never scoops, so an evening in which nobody asks for a scoop plays as if there were none.
- **A short scoop gives what there is.** If less than 500 g is lying there, a press takes just that, since no charcoal may be made. The panel gives the real weight, rounded down to a gram, or in milligrams if it's less than one. If there's none, a press does nothing. Left alone, evening 1 takes about a minute to drop its first 500 g.
- **The panel speaks of the latest scoop,** for two seconds from its press. Each has its own lumps, and a screen reader is given each anew, even in the same words.
- **A scoop's grill may be out of view.** Then only the words show.

## Its limits

The owner accepts these.

- The panel needs a window that's at least 280 pixels wide and 256 high. In any such window, all that it shows is inside, with no words over others and none under 12 pixels. In the smallest, it lies over the grills.
- W does nothing where its place types no letter, as on a Hebrew keyboard. The "Whole row" button still works.
- With two mouse buttons down, the flutter follows the first, until both are let go.
- The icons are hard to see in a light high-contrast theme.

## The rules that it keeps

The charcoal is counted in whole milligrams, and its heat in whole degrees. Time moves in ticks, 60 to a second.

All the proofs share two gaps. They say what a tick does to a grill, an ember or supper, but that each of those gets its tick, 60 times a second, is only tested. And they stop short of the page: reading the player's input, drawing the picture and showing the panel are only tested.

These are **proved** of the fire, however it's fanned:

- **No charcoal is made or lost.** What's in the grills, in the air and fallen, together with what's recorded as spent, always comes to 90 kg. What's spent never goes down. The two weights that are worked out for the page add up to 90.00 kg as well.
- **Each step sends it to the right place.** Only what burns is recorded as spent. An ember's charcoal comes out of the grill that it left, and all that remains of it goes to the grill that it lands in. If it dies or misses, what remains has fallen, and counts as unburned. Only a scoop takes it up again.
- **A scoop goes to one grill alone, and that grill is burning.** It's the burning one that has least, and the leftmost in a tie. There's a scoop exactly when a grill is burning and some charcoal is lying fallen. The grill gains just what the quay loses, which is 500 g, or all of it if there's less. No place's heat changes, and nor does any ember or what's spent.
- **A split loses nothing.** The two pieces weigh what the ember did, and each is as hot as it was.
- **A cold grill catches exactly when a landing brings one of its four places to 1,000 degrees.** A landing warms only the place that it's in, and nothing else warms a cold grill. No single ember can light a place that's under 800. Just how much heat an ember brings is only tested.
- **A grill that has caught is never cold again, and one that has burned out stays out,** whatever lands in it. It burns out on the tick that leaves it with no charcoal, and nothing warms it after that. From then on each tick takes enough of its heat to leave none in five seconds, and so little that a bed that was at rest glows for half a second.
- **A fire that's out is out for good.** Once no grill is burning and no ember is alive, no grill catches.
- **A dead ember never glows again.** It's dead once it's under 300 degrees or has no charcoal. Nothing brings it back to life. What's left of it can be scooped up, but only as unlit charcoal for a bed.
- **More air makes an ember hotter, and uses more of it,** tick for tick, unless none of it is left either way. The same goes for the place that's fanned in a burning grill.

These are **proved** of the embers in flight, whatever path the wind and their own weight give them:

- **Each live ember is in the air exactly once,** and no dead one is.
- **An ember lands exactly when it comes down alive on a bed,** and then in the place that's under it at the end of that tick, to within a millimeter. One that rises through a bed doesn't land, and no live one is put out in mid-air, even a chip that has just split off.
- **Its path is kept exactly when that grill was cold,** so the one that lights a grill has its path kept, and none that lands in a burning or burned-out grill does.
- **A kept path runs without a break from a grill's coals to where it landed,** through any splits. It stays at least until the evening begins to fade.
- **An ember burns in the air that it feels, and stirring adds to that air.** In the same wind, air that's stirred harder by a meter a second or more leaves an ember hotter and lighter, unless it already had all the air that it can take, or none of it is left. That's for speeds up to 100 meters a second. A gust that travels along with a fast ember can still leave it with less air than it had. That the fan stirs the air is only tested.

These are **proved** of supper, whatever the fire does:

- **Each of the thirty is exactly one of served, waiting, left hungry or to come,** and the four counts that are worked out for the panel add up to 30. One who's served or gone stays so, until the evening fades. That each is counted under the right heading is only tested.
- **Nobody is served anything raw or burnt, or less than they ordered.** An order goes on raw and keeps its size, and every portion that's served is done.
- **A portion gains points, burns and is replaced just as supper's rules above say,** going by the heat of its own place. It's never done with fewer than 150,000 points, and nothing harms one that's done. That it's done as soon as it has 150,000 is only tested.
- **Each customer comes on their own tick,** unless every grill has burned out, and then the rest leave hungry at once. They only ever order at a burning grill, and no two wait at one. That they do order if there's a free one, and pick it at random, is only tested.
- **One who's waiting is served exactly when all their portions are done.** Failing that, they leave exactly when 20 seconds have passed or their grill has burned out.
- **The warning that's worked out for the panel is for the earliest waiting order that was too hot in the last half second,** and there's none if there's no such order. That counts the tick on which raw food is put on. Listing the waiting orders from the earliest, and putting the warning into words, are only tested.
- **Supper ends exactly when all thirty are served or gone.** It records the charcoal spent by then. After that, nothing changes its record of that charcoal, of who was served, of the portions burnt or of the time that lighting the row took. Counting the burnt portions, timing the row and working out the result's four figures from that record are only tested.

Supper can only read the fire, so the rules about charcoal hold through it too.

These are **proved** of the evening:

- After each tick, a stall is marked to have its lamp and its people exactly when its grill has caught.
- After each tick, there's a supper exactly when no grill is cold.
- An evening never begins to fade by itself during supper, while the player has the fan, or while there's a cold grill and anything is alight, in a grill or in the air.
- Once the player has had the fan, the evening doesn't fade by itself until it has waited five minutes without them. That the wait runs only while the evening is over, and that it does fade then, is only tested.
- Giving a scoop leaves the fan, the wind, the camera, supper and the evening's wait as they were. The idle fan can't give one. That there's no scoop without a press, and that a press asks for exactly one and does nothing else, is only tested.
- While there's a cold grill and a burning one, the figures that are worked out for the panel name the first cold one, and give the heat of its hottest place.
- The advice that's worked out for the panel calls that grill far from any fire exactly when neither grill beside it is burning.
- Those figures say that the fire has gone out exactly when a grill is still cold and nothing is alight, and that the last grill has burned out exactly when all six have. Putting those into words is only tested.
- The headline that's worked out for the panel is "Karibu! The market is open" exactly when every grill has caught and at least one is burning.
- The headline is marked as one that a low window may leave out exactly when a grill is burning. That the others show is only tested.
- The view that "Whole row" aims for shows all six grills, in any window up to 10,000 times as wide as it's tall, or as tall as it's wide. That the camera gets there, and then keeps still, is only tested.

The rest is **only tested**:

- that embers are thrown from the place that's fanned, move and burn once on every tick, and split more often when they're hot;
- that heavy embers fall short, light ones die and only light, hot ones climb;
- that the fan's gusts reach the coals and the embers, that the wrist tires and recovers, and that a grill can be lit by hand;
- that the idle fan takes over after eight seconds and lights the row, on 24 evenings. Measured once on evenings 1 to 1,000, it lit every one, in 76 to 229 seconds, and 19 in 20 took from 90 to 180;
- that the idle fan serves from 10 to 25 on evenings 1 to 12. Measured once on evenings 1 to 100, it served from 9 to 21;
- that on evenings 1 and 2, a wave 10 cm over the bed, once a second and 0.8 meters each way, serves at least 27 and burns at most 5, while one twice a second and 0.6 meters each way serves fewer and burns at least 20. Those limits have little to spare: at other heights and timings the slow wave burned up to 16, and the fast one as few as 3;
- where the camera goes in supper, the panel's advice and marks, and what a screen reader is given. No real screen reader has been tried;
- that an evening that's over fades into a new one, after 40 seconds or five minutes;
- that a grill that burns out is drawn dimming, and then with no glow, no light and no new smoke, and that a cold one loses 20 degrees a second;
- that an evening with no scoop plays as it did before there were any: evenings 1 to 12 light the row on the same ticks, and evening 1's grills have the same milligrams after two minutes;
- a scoop's lumps, and its words, which last two seconds, fit the window and cover no others;
- that the panel fits its window, in 70 sizes from 280 by 256 up, at each stage of an evening. That's with the fonts that the tests' Chromium has;
- the pointer, touch, the keys and the buttons. Unless two mouse buttons are down, the fan flutters exactly while F, the button or a finger is held, and the first finger down keeps it. A test's browser only has a US keyboard, so other keyboards' keys are passed straight to the code that reads them;
- that each press of a button acts once, by finger, mouse, Enter or Space, with another finger down, coming or going. Touch has only been emulated, in Chromium;
- that a still hand makes no gust when the picture moves under it, and nor does a finger that's put down somewhere new;
- what the page shows. Its tests read the panel, and look in the picture for the sky, the town, a dhow, a palm, the grills, the stalls, the people, a cat, the fan, embers and their streaks, smoke, kept paths, reflections, star trails, a customer, their sign, and raw and burnt food. The six dishes, browning, spitting and the plates are tested as shapes, and dark smoke as puffs, before they're drawn.

No rule rests on a check at run time. A few sums and counters are checked for overflow as they run.

It has only been drawn on Chromium's software GPU, so its frame rate on a real one hasn't been measured.

## The code

It's all in site/src.

- **The rules** are in ember.stet, grill.stet and fire.stet. Other modules can't write a Fire's fields, so those rules hold whatever the wind and the flight do.
- **The claims about flight** are on `Sparks.move` in sparks.stet, and in flight.stet, exposure.stet and row.stet. app.stet lets no other code burn, land or drop an ember, or keep a path.
- **Supper** is in portion.stet, customer.stet and supper.stet. service.stet works out what the panel says of it, and announcer.stet what's read out.
- **A scoop** is `Fire.scoop`. scoops.stet remembers each one for the panel's words and for scene/lumps.stet.
- **The motion** starts at world.stet, which ticks the fan, the wind, the sparks, the smoke, supper and the camera. It needs no GPU, so an evening outlasts the loss of one.
- **The picture** starts at scene/picture.stet. There are no images: the backdrop is one shader, and the people, stalls, food, signs and palms are put together from the rods and slabs of scene/shapes.stet.
- **The page** is app.stet, with controls.stet for input, button.stet for taps, grip.stet for what the player is holding, keyboard.stet for other alphabets, and panel.stet for the words.

The page uses Stet's look, its icons and widgets/shortcuts. It leaves out extra/zoomable and extra/gestures, because dragging waves the fan and the camera moves by itself. The buttons don't use gestures' taps either, since those can't cancel the browser's own click. It leaves out widgets/toasts, because a scoop's words belong in the panel, and go by the evening's clock. The counts and the result are a few figures each, and not tables. The arrows and F have their own handlers, because a shortcut doesn't say when its key is let go.
