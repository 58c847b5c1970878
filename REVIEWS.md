# Reviews

## 2027-01-08, of e547b56

One small bug was found. Nothing gave a wrong count or a panic.

### Bug: a paused runner hands the bundle over

- **Input.** Open a fresh page. 27 seconds after he gets the bundle, just before the far hut, touch the crabs. Three seconds later he's standing at the hut and still counting ("100 + 10 + 10 + 1 + 1…"). Press Pause, and let the count finish.
- **Right answer.** He keeps the bundle until Pause is let go, and the rafts can still be felt, as they can after a pause anywhere on the road. README.md says "Pause stops the pass, but not the counting", and a test is named "while the pass is paused he keeps the bundle, and its cords can still be counted".
- **What it did.** With Pause still down, the next runner had the bundle as soon as the count ended, and the news said "The bundle goes on without him." The cords lost their names, and touching them or the pass did nothing. So a visitor who pauses at the hut to feel the other cords loses them. It happened in both of two runs.

### For the owner to decide

- **Most pairings of runners have no try.** This is the first open question in README.md. Of the 72 ways to pair a thing with two different kinds of runner, 28 try the old guess. On the other 44 he goes straight to his own picture, and the page doesn't say why.
- **The seconds stretch on a very slow device.** A five-second try took 5.0 seconds with the processor slowed 6 times, and 11 to 12 seconds with it slowed 20 times.

### What was tried

The built page was driven in Chromium, in real time.

- **Cords.** The ticket's first case as far as eight seconds, a try and his own cord in six more sizes of window, and a full rafter on a phone.
- **Tabs.** Two windows hurried side by side for 24 errands, a frozen tab, going Back to a tab that missed a farewell, and a memory, a choice and Begin again from another tab. They ended in agreement each time.
- **Saving.** The browser was killed after a farewell, a knot and Begin again. All three outlasted a kill one second later. A kill after 50 milliseconds undid only Begin again. With storage blocked or full the story goes on, and the page says that it couldn't save.
- **Clouds.** In a throwaway test, every finished figure was one piece, at every size and through 64 beats of billowing. Partway through the change from an old guess, figures shed specks but none vanished. Two macaws, among the worst for specks, still looked like two throughout.
- **Sound.** It was measured and not heard. It peaked at a third of full volume in a hurry, and was silent once turned off.
- **Proofs.** In a scratch copy, all 136 claims were still proved with three slips planted: the farewell never followed the boy's coming, a touch of the pass always went to the first cord, and a paused count ran three times too fast. A stray write to the save was refused, as README.md says.

## 2027-01-08, of ea4b2f7

This second review looked where the first didn't, and found two more small bugs. Nothing gave a wrong count or a panic. The code hasn't changed, so the Pause bug above is still open. Errands are numbered from 0, as in the save.

### Bug: tapping the end of a cord's name feels the next cord

- **Input.** On a touch screen of 360 by 640, open errand 2 and wait for the bundle. Tap the "nts" of "cotton plants", which is at about (71, 613).
- **Right answer.** He feels the cotton, and the sky has 1 cotton plant. The name is part of that cord's button, and a tap on the "a" of "plants" does that.
- **What it did.** He felt the pineapples, and the sky had 32 of them. Likewise the "s" of "pineapples" gave 122 chilies, and in errand 3 the "rs" of "royal litters" gave 29 gold cups. It was the same at 844 by 390, and nearly so at 390 by 664. The names also reach into the next cord's button on a tablet, but not at 1280 by 800. How many letters do so will depend on the font.
- **It can change a gift.** In errand 11, a tap in the middle of "royal litters" brought the toy litter. A tap on its "rs", at (114, 627), brought the dented gold cup instead, and that was saved.

### Bug: the rafter and the wall stay blank after the browser's graphics restart

- **Input.** Open errand 28 with a keepsake and two hung cords. Make Chromium restart its graphics process, as it does after a driver fails. This was forced with the DevTools command `Browser.crashGpuProcess`.
- **Right answer.** The pictures come back, as a running pass does. A hung cord's knots are all that tells its number on the rafter.
- **What it did.** The rafter was just the words "Waman's fish" and "Kusi's macaws" under an empty space, and the keepsake's card was blank too. They were still blank in the next errand, 55 seconds later. On a paused page the pass and the close view also stayed blank, until Pause was let go. The rafter went blank in all three runs. Nothing saved was lost, and a reload brought it all back.

### For the owner to decide

- **One bad entry in a save loses all of it, without a word.** README.md says that a save that can't be read starts the story from the beginning. With one unknown thing on the rafter, errand 28 opened as Waman at 16 with no notice, and his first count saved over the good cord too. This took a save that was edited by hand, and no play made one.

### What was tried

The built page was driven in Chromium. Most runs stepped its frames by hand, and the second bug was also seen in real time.

- **Long random play.** Two runs made about 8,000 clicks, key presses, waits and reloads, through 31 farewells. After each, the rafter's knots were read from their pixels, and they, the wall's length and his own count matched the save. Each farewell hung the right cord, no runner lost a memory or a keepsake, and the pass never had more than eight colors. The figures in the sky weren't counted one by one.
- **Fingers.** Every letter of every bundle's names was checked for which cord it reaches, in eight sizes of window.
- **Other windows.** A hung cord and his own were taken out in 17 sizes, from 320 by 568 to 3840 by 2000. No control overlapped another or had its label cut off. At 568 by 320, 844 by 290 and 1280 by 585 the news needed a scroll, but README.md doesn't promise those.
- **Doing it twice.** Tie a cord, +10, a hung cord and Begin again were double-clicked. In 16 sizes, "Forget it all" never opens under the finger that pressed Begin again.
- **Keyboard.** The order of Tab, taking out a hung cord and putting it away, and Escape from Begin again all kept the focus in a sensible place.
- **Changes partway.** His cord kept its thing when another tab added one above it in the list. Begin again worked while paused with a cord out, and with storage that refused every write.
- **Plain HTTP.** Under a name that the browser doesn't treat as secure, the page ran, saved and reloaded.

No other browser, real phone or screen reader was tried.
