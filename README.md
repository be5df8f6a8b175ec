# Sparks over the Night Market

Six charcoal grills stand on a quay in Zanzibar at dusk, and only the first is lit. Fan it, and embers rise, burn lighter, climb on their own heat and split. Heavy ones fall short, and light ones die on the way. Land enough live ones in one part of the next grill and it catches: its lamp comes on, its cook cheers and customers arrive. The path of every ember that landed alive in a cold grill stays in the sky. Once the whole row is lit, the camera draws back to show the long exposure.

| To | Do this |
|-|-|
| Wave the fan | Move the pointer or a finger, or hold the arrow keys |
| Flutter it, which blows along the row | Press and hold, or hold F. The wrist tires, so short bouts do more |
| See the whole row | Press W, or its button |
| Begin a new evening | Press N, or its button |

The gaps widen along the row, and a grill that's fanned for too long runs out of charcoal. If you keep still for eight seconds, the fan carries on by itself, and usually lights the row in one and a half to three minutes. An evening that's over and is left alone fades into a new one, with new charcoal.

It's written in Stet, and needs a browser that has WebGPU.

    stet run      # builds it, and serves it at http://127.0.0.1:8080
    stet prove    # proves the claims
    stet test     # runs the tests. Those that look at the picture need Chromium, and take a few minutes

## The rules that it keeps

The charcoal is counted in whole milligrams, and its heat in whole degrees. These rules are **proved**, of any use that the rest of the program makes of an evening's `Fire`:

- **No charcoal is made or lost.** What's in the grills, in the air and fallen, together with what's recorded as spent, always comes to 90 kg. What's spent never goes down. The two weights that are worked out for the page add up to 90.00 kg as well.
- **A split loses nothing.** The two pieces weigh what the ember did, and each is as hot as it was.
- **A cold grill catches exactly when a landing brings one of its four places to 1,000 degrees.** A landing warms only the place that it's in, and nothing else warms a cold grill. No single ember can light a place that's under 800.
- **A dead ember never glows again.** Once it has left the live embers it's never among them again, and its number is never given to another.
- **More air makes an ember hotter, and uses more of it,** tick for tick, unless none of it is left either way.

Everything that moves is in floating point, and is **only tested**:

- that heavy embers fall short, light ones die and only light, hot ones climb;
- that an ember is landed in the place that it falls on, and that each live ember is in the air exactly once;
- that the fan brightens the coals, that a grill can be lit by hand, and that the idle fan lights the row, on three evenings;
- that only the paths that end in a cold grill are kept;
- what the page shows. Its tests read the panel, and look in the picture for the sky, the town, a dhow, a palm, the grills, the stalls, the people, a cat, the fan, embers and their streaks, smoke, kept paths, reflections and star trails.

It has only been drawn on Chromium's software GPU, so its frame rate on a real one hasn't been measured.

## The code

It's all in site/src.

- **The rules** are in ember.stet, grill.stet and fire.stet. Other modules can't write a Fire's fields, so the wind and the flight can change without another proof.
- **The motion** starts at world.stet, which ticks the fan, the wind, the sparks, the smoke and the camera. It needs no GPU, so an evening outlasts the loss of one.
- **The picture** starts at scene/picture.stet. There are no images: the backdrop is one shader, and the people, stalls and palms are put together from the rods and slabs of scene/shapes.stet.
- **The page** is app.stet, with controls.stet for input and panel.stet for the words.

The page uses Stet's look, its icons and widgets/shortcuts. It leaves out extra/zoomable and extra/gestures, because dragging waves the fan and the camera moves by itself. The arrows and F have their own handlers, because a shortcut doesn't say when its key is let go.
