# Reviews

## 2027-01-08, of e547b56

One small bug was found. Nothing gave a wrong count or a panic.

### Bug: a paused runner hands the bundle over

- **Input.** Open a fresh page. 27 seconds after he gets the bundle, just before the far hut, touch the crabs. Three seconds later he's standing at the hut and still counting ("100 + 10 + 10 + 1 + 1…"). Press Pause, and let the count finish.
- **Right answer.** He keeps the bundle until Pause is let go, and the rafts can still be felt, as they can after a pause anywhere on the road. README.md says "Pause stops the pass, but not the counting", and a test is named "while the pass is paused he keeps the bundle, and its cords can still be counted".
- **What it did.** With Pause still down, the next runner had the bundle as soon as the count ended, and the news said "The bundle goes on without him." The cords lost their names, and touching them or the pass did nothing. So a visitor who pauses at the hut to feel the other cords loses them. It happened in both of two runs.

### For the owner to decide

- **Most pairings of runners have no try.** This is the first open question in README.md. Of the 72 ways to pair a thing with two different kinds of runner, 28 try the old guess. On the other 44 he goes straight to his own picture, and the page doesn't say why.
- **The seconds stretch on a very slow device.** A five-second try took 5.0 seconds with the processor slowed 6 times, and 11 to 12 seconds with it slowed 20 times.

### What was tried

The built page was driven in Chromium, in real time.

- **Cords.** The ticket's first case as far as eight seconds, a try and his own cord in six more sizes of window, and a full rafter on a phone.
- **Tabs.** Two windows hurried side by side for 24 errands, a frozen tab, going Back to a tab that missed a farewell, and a memory, a choice and Begin again from another tab. They ended in agreement each time.
- **Saving.** The browser was killed after a farewell, a knot and Begin again. All three outlasted a kill one second later. A kill after 50 milliseconds undid only Begin again. With storage blocked or full the story goes on, and the page says that it couldn't save.
- **Clouds.** In a throwaway test, every finished figure was one piece, at every size and through 64 beats of billowing. Partway through the change from an old guess, figures shed specks but none vanished. Two macaws, among the worst for specks, still looked like two throughout.
- **Sound.** It was measured and not heard. It peaked at a third of full volume in a hurry, and was silent once turned off.
- **Proofs.** In a scratch copy, all 136 claims were still proved with three slips planted: the farewell never followed the boy's coming, a touch of the pass always went to the first cord, and a paused count ran three times too fast. A stray write to the save was refused, as README.md says.
