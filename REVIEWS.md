# Reviews

## 2027-01-09, of 5c3c225

### What was tried

- **The page, in Chromium** with a software GPU, and with touches, clicks and keys sent through DevTools: two fingers, a canceled touch, long and quick presses, held Enter, 200 scoops at once, N twice with S and W during the fade, a Hebrew keyboard, a fire that goes out, and some twenty window sizes from 320 by 256 to 3,000 by 400. No real phone, GPU or screen reader was used.
- **The proved rules, on 40 random games** of 60,000 ticks each, with waves, flutters, scoops, resizes and new evenings. The 90 kg, the scoop's grill and weight, the live embers, the four counts and the fixed result all held, and nothing panicked.
- **Five slips, planted in a copy,** to see where the proofs stop. `stet prove` passed with all of them: a portion that needs 300,000 points, "Served" swapped with "Left hungry", a wrong "Served" in the result, ashes that never cool, and a scoop that nobody asked for. The committed code has none of these faults.

### Bugs, worst first

**1. On a touch screen, the three buttons do nothing while a finger is on the picture.**
- Input: in a 390 by 844 window, two minutes into evening 1, hold one finger on the picture, as you do to fan. Tap "Scoop" with another.
- Right answer: "500 g for the prawn grill". README.md says that each press takes a scoop and that it works in supper, which is when one thumb is busy fanning. A phone has no S key.
- What it did: three taps gave no scoop and no words. Taps on "Whole row" and "New evening" were lost too. Once the first finger was lifted, the same tap gave that scoop.

**2. In a window that's both narrow and low, the advice is cut off and the weights are off the screen.**
- Input: open the page at 320 by 454, as on a small phone with its browser's bars showing, or at 412 by 420, as in a split screen. It happens while the row is being lit, in a window under 480 high and under 470 wide.
- Right answer: all of the panel is in the window, as it is at 360 by 480. The page can't be scrolled, and the advice is all that tells a player on a phone what to do.
- What it did: at 320 by 454 the advice read "Wave the fan briskly over the / coals, or press and hold to flutter", running off the right edge, and so did the heat gauge. "Unburned" and "Spent" lay from 368 to 470 pixels across, so neither showed. At 412 by 420, "Unburned" was cut and "Spent" didn't show.

**3. W does nothing on a Hebrew keyboard.**
- Input: on the standard Hebrew layout, press the key in W's place, which types an apostrophe (`key` "'", `code` "KeyW"). Some Hebrew layouts type a geresh there (׳).
- Right answer: "Whole row" turns on, since README.md says that "F, S, W and N work in any alphabet".
- What it did: nothing, for either character, and no other letter key turned it on. S (ד) and N (מ) worked. The button still does.
- The owner's rule goes on to speak only of keys that type letters, and controls.tests expects this key to do nothing, so the owner may want a say.

### For the owner to decide

- **Should a low window say that the fire has gone out?** At 844 by 390, a phone on its side, wave gently over the first grill until it burns out. The panel's only sentence is "Its charcoal was used up before the next grill caught", with nothing for "Its" to refer to. Low windows hide "The fire has gone out", from screen readers too, though they keep "The last grill has burned out".
- **Should a scoop be seen when its grill is out of view?** The ticket asks to see the lumps, and also that the camera doesn't move. On evening 1 left alone, at 390 by 844, the grill that would get the scoop is wholly off the screen for 63 of 93 seconds of lighting, and 75 of supper's 140. At 960 by 600 it's 37 of 93, and none in supper. Then only the words show.
- **Should a short scoop be given?** README.md leaves this open, and it's common. Three minutes into evening 1 the fourth press gives 153 g, and a press just after the quay has been swept gives as little as 3 g. The panel gives the true weight each time.

## 2027-01-09, second review, of 824e405

The code is the same as above, so those three bugs still stand. This review looked elsewhere.

### What was tried

- **The built page, in Chromium** with a software GPU, and with input sent through DevTools. No real phone, GPU or screen reader was used.
  - 51 window sizes, 35 of them with a touch screen's larger text, at five moments from the start to the result. Also a high-contrast theme.
  - The advice on every frame of a supper, and what a screen reader is given through one.
  - Two mouse buttons at once, a pen, and dragging after Ctrl+A.
  - Six crashes of the GPU's process in a row, a finger or the mouse's button let go while there's no GPU, and leaving the page and coming back. The evening went on each time.
  - 35 minutes of evenings left alone, whose memory stayed at 6 to 7 MB, and one 25-minute evening thick with arcs, whose frames took no more of the CPU.
- **The world, in tests that aren't committed.**
  - The idle fan lit all of evenings 1,001 to 1,300, in 86 to 203 seconds.
  - A steady wave served 28 to 30 at every frame rate tried from 10 to 60, and did about as well with a finger's constant flutter as without.
  - Seven rows that were lit out of order or had grills burned out all ended and faded when left alone.

### Bugs, worst first

All are small, and none is in the rules about charcoal, embers or cooking.

**1. "Ease off" can vanish before it can be read.**
- Input: leave evening 1 alone, at 60 frames a second, and watch the advice at 2:24.7, as a customer orders kingfish.
- Right answer: README.md says that the warning "stays for half a second afterwards, so that it can be read", which is 30 frames.
- What it did: "Ease off the kingfish!" showed for one frame, and went back to "Fan it steadily" while that customer was still waiting.
- Three more warnings in that supper lasted 7, 13 and 10 frames, at 2:19, 3:27 and 3:31. Each of those went as its customer did, with four others waiting, which the owner may prefer. On evenings 1 to 5, 22 of 116 warnings lasted under half a second, and all but two of them went with their customer.

**2. On a very narrow phone, the panel runs off the right edge, however tall the window is.**
- Input: open the page on a touch screen at 280 by 653, as on a folding phone's outer screen. It begins under 305 wide while the row is being lit, and under about 290 in supper. A 360-pixel phone that's zoomed to 125% is 288 wide.
- Right answer: all of the panel is in the window, as it is at 320 by 568. The page can't be scrolled.
- What it did: at the start, "Spent" showed as "S" and its weight as "0.16", with no "kg", and the end of the advice was cut. Under the result, "Charcoal spent" and "Spent" were cut, and so was the figure for "To come".
- The first review's bug 2 is in low windows, which have another layout. That one has trouble in supper too: at 320 by 454 or 320 by 480 the advice is squeezed into a column 55 pixels wide, a word or two to a line, and under the result it climbs over the grills.

**3. The flutter follows the wrong mouse button when two are down.**
- Input: over the first grill, hold the left button, press the middle one, and let the left one go. Or hold the middle one, press the left, and let the middle one go.
- Right answer: README.md says that the fan flutters "exactly while F, the button or a finger is held". So it should stop in the first case, and flutter in the second.
- What it did: the opposite. With only the middle button down it went on fluttering, and spent 80 g a second. With only the left one down it didn't flutter, and spent 5 g a second, as at rest. Letting both go puts it right.

### For the owner to decide

- **Should the player be told when the next grill is out of reach?** On evening 1, hold F with the fan 40 cm left of the middle of the newest fire, just above it. At 5:26 the cassava grill burns out with the prawn grill still cold, and a scoop can't bring it back. Left alone from there, the panel said "Light the prawn grill" for nearly seven more minutes, with its gauge at 0. None of 26 scripted ways of fluttering and sweeping got a fire across a burned-out grill in five minutes. At the narrowest such gap the best reached 219 of the 1,000 degrees, and at the widest 71. A person might do better.
- **Should the page suit a light high-contrast theme?** With forced colors, as in Windows' white contrast theme, the buttons' icons and the six flames are black on the night sky. Under 576 pixels wide the buttons have no words, so they can hardly be seen.
