# Reviews

## 2027-01-09, of 5c3c225

### What was tried

- **The page, in Chromium** with a software GPU, and with touches, clicks and keys sent through DevTools: two fingers, a canceled touch, long and quick presses, held Enter, 200 scoops at once, N twice with S and W during the fade, a Hebrew keyboard, a fire that goes out, and some twenty window sizes from 320 by 256 to 3,000 by 400. No real phone, GPU or screen reader was used.
- **The proved rules, on 40 random games** of 60,000 ticks each, with waves, flutters, scoops, resizes and new evenings. The 90 kg, the scoop's grill and weight, the live embers, the four counts and the fixed result all held, and nothing panicked.
- **Five slips, planted in a copy,** to see where the proofs stop. `stet prove` passed with all of them: a portion that needs 300,000 points, "Served" swapped with "Left hungry", a wrong "Served" in the result, ashes that never cool, and a scoop that nobody asked for. The committed code has none of these faults.

### Bugs, worst first

**1. On a touch screen, the three buttons do nothing while a finger is on the picture.**
- Input: in a 390 by 844 window, two minutes into evening 1, hold one finger on the picture, as you do to fan. Tap "Scoop" with another.
- Right answer: "500 g for the prawn grill". README.md says that each press takes a scoop and that it works in supper, which is when one thumb is busy fanning. A phone has no S key.
- What it did: three taps gave no scoop and no words. Taps on "Whole row" and "New evening" were lost too. Once the first finger was lifted, the same tap gave that scoop.

**2. In a window that's both narrow and low, the advice is cut off and the weights are off the screen.**
- Input: open the page at 320 by 454, as on a small phone with its browser's bars showing, or at 412 by 420, as in a split screen. It happens while the row is being lit, in a window under 480 high and under 470 wide.
- Right answer: all of the panel is in the window, as it is at 360 by 480. The page can't be scrolled, and the advice is all that tells a player on a phone what to do.
- What it did: at 320 by 454 the advice read "Wave the fan briskly over the / coals, or press and hold to flutter", running off the right edge, and so did the heat gauge. "Unburned" and "Spent" lay from 368 to 470 pixels across, so neither showed. At 412 by 420, "Unburned" was cut and "Spent" didn't show.

**3. W does nothing on a Hebrew keyboard.**
- Input: on the standard Hebrew layout, press the key in W's place, which types an apostrophe (`key` "'", `code` "KeyW"). Some Hebrew layouts type a geresh there (׳).
- Right answer: "Whole row" turns on, since README.md says that "F, S, W and N work in any alphabet".
- What it did: nothing, for either character, and no other letter key turned it on. S (ד) and N (מ) worked. The button still does.
- The owner's rule goes on to speak only of keys that type letters, and controls.tests expects this key to do nothing, so the owner may want a say.

### For the owner to decide

- **Should a low window say that the fire has gone out?** At 844 by 390, a phone on its side, wave gently over the first grill until it burns out. The panel's only sentence is "Its charcoal was used up before the next grill caught", with nothing for "Its" to refer to. Low windows hide "The fire has gone out", from screen readers too, though they keep "The last grill has burned out".
- **Should a scoop be seen when its grill is out of view?** The ticket asks to see the lumps, and also that the camera doesn't move. On evening 1 left alone, at 390 by 844, the grill that would get the scoop is wholly off the screen for 63 of 93 seconds of lighting, and 75 of supper's 140. At 960 by 600 it's 37 of 93, and none in supper. Then only the words show.
- **Should a short scoop be given?** README.md leaves this open, and it's common. Three minutes into evening 1 the fourth press gives 153 g, and a press just after the quay has been swept gives as little as 3 g. The panel gives the true weight each time.
