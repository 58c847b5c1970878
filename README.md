# What the Cords Carry

This is a web page to watch and to touch. An Inca relay runner spends his years on one mountain pass, carrying knotted cords from places that he has never seen. You count a cord's knots with him, and the clouds show what he imagines, made out of things that he knows. The way of knotting numbers is real. The messages, the people and the guesses are invented.

It's drawn in eight colors of pixels, and written in Stet, whose pages are experimental.

## Run it, and feel a first cord

    stet run --watch

1. Open http://127.0.0.1:8080. Waman, aged 16, hears a shell trumpet. If you've been here before, press **Begin again** at the foot of the page.
2. After about four seconds he has three cords. Touch the one that's named **fish**.
3. His thumb goes down four knots, and ten clouds gather for each.
4. The words under the picture say "40 fish" and "from the sea". He has never seen a fish, so the clouds become forty small llamas with fins.

A life lasts about a quarter of an hour, and **Hurry to the next visitor** shortens it. The other commands are these:

    stet prove          # proves the claims
    stet test           # runs the tests, some of which need Chromium
    stet test --scripts # also runs test/'s scripts, which need Python and Chromium
    stet release        # writes the site to site/dist

## The words used here

- A **bundle** is three cords from one place. Each counts one kind of **thing**, such as fish.
- An **errand** is the carrying of one bundle, from its trumpet to the rest that follows.
- A **figure** is the shape that a cloud takes. A **guess** is a figure that's pieced together from what he knows.
- A **keepsake** is a real object that a traveler gives him. He keeps it on his **wall**.
- At his **farewell** he retires, and a boy takes his place.
- He can tie **his own cord**. When he goes it becomes a **hung cord**, on the hut's **rafter**. Either kind is **out** while he holds it in place of the bundle.
- In a **try**, a later runner pictures a hung cord as the man who tied it did, before he pictures it in his own way.
- The **close view** is the panel of cords beside the pass. The **dateline** above it gives his age and the hour. Below it, the **news** says what's happening, and the **captions** describe the clouds.

## What is proved, and what is only tested

The proofs cover the story, for every way that it can go. They show that the knots are honest numbers, that he never pictures a shape that he hasn't seen, and that a keepsake corrects his sky for good. They also show that he stays between the huts and slows with the years. In the rules below, "(proved)" covers its item up to that mark, and whatever has no mark is left to the tests. The proofs don't rule out a panic.

These parts are only tested, even where a rule is marked:

- **What's drawn.** The tests read the pictures back. They read the knots of every count from 1 to 140, count the clouds, and compare each with its pieces' drawings. They also look for the runner as he ages, the huts, the gifts and the weather.
- **What's said and saved.** The tests read the words on the page, and what's left after a reload, a second tab, a missed save and a simulated crash. They play on from damaged saves.
- **The controls.** The tests check that a touch reaches the right cord, that Pause and Hurry set the pace, and that the page offers the things that he remembers.
- **The clock.** The proofs count the story's own seconds, and not real ones.
- **The layout.** The tests check what's in view on five sizes of phone, that nothing jumps in thirty windows, and that nothing covers a cord in nine. A script taps the cords' names with a broad finger in three.
- **The sound.** The tests check which moments make one, and that turning it off hushes the speaker.
- **A graphics restart.** A script crashes Chromium's graphics process, and compares each canvas of a paused page pixel for pixel. On a running page it checks only that none is blank.

Nobody has tried a browser other than Chromium, another font, a real phone or a screen reader. Nobody has listened to the sound, and no test checks its notes. Only an eye has checked that the drawings are good likenesses, and the clouds partway through a change.

## The rules

### Knots and counting

- Counts run from 1 to 140, which is what the sky can show one by one.
- On every kind of cord, the hundreds, tens and ones are the count's digits, in that order (proved).
- He feels the very knots of the cord that was touched. Each touch or short wait moves him on by one knot, and at the end they add up to the count (proved).
- The knots that he has felt turn white, and a numeral gives their sum.
- Touching a cord, or any letter of its name, feels that cord and no other. Left alone, he counts one cord himself.
- Touching a cord never sets its count back until the clouds have become his own picture, and from the count's end until then it does nothing (proved). After that it starts the count over, with any try.
- Touching the pass is the same as touching the cord that he's on. But once a bundle's count has taken shape, it goes on to the next cord.

### The clouds

- The sky has one cloud for each thing counted so far, until they fade as he rests. They're plain while he counts, and each finished figure is in one piece.
- Each cloud has its own spot, and no two touch, however they drift (proved).
- He has looked up before he feels the first knot (proved), which clears the ordinary clouds.
- The distant place is a tinted bank of cloud on the horizon, and isn't part of the count. The sea drifts and swells.
- A place's figure shares no piece with the figure of anything from there, even in a try (proved).
- Every piece of every figure, even one that's changing, is a keepsake or is on the list of what's around him. The one exception is the figure that fades at a farewell, which is made of what the old man saw (proved).
- Everything on that list comes into view during his life.

### The pass and his years

- A day lasts a minute, and each dawn is the next season. The stars come out at night, and rain and frost each keep to their own season.
- We see one errand in every three years of his life, from when he's 16.
- While he serves, he's always between the two ends of his run, and his last run finishes at his own hut (proved). There's a hut just beyond each end.
- Each errand before his last ages him. After the same time on the road an older man is never ahead, and he's still running when a younger one arrives (proved).
- The boy comes when he's 55, and only a farewell changes the runner. The new one is 16 and from another kind of home, and none of his guesses has the same set of pieces as the old man's (proved).
- The farewell follows the boy's coming. The old man walks off past his own hut, down to the village.
- The runners are a herder's, a weaver's and a fowler's son in turn, so the fourth guesses as the first did.
- People walk past the things along the road, but nobody stops on one. A traveler's llama waits by the hut, clear of the fire and the pot.

### Travelers and keepsakes

- Travelers come at 19, 28, 40 and 49. The one at 40 brings the place that the bundle came from, and the others bring the thing that he counted last in it. If he has that keepsake already, they bring the other of the two, and if he has both, nobody comes (proved).
- A traveler always leaves the gift, and nothing else in the story adds a keepsake (proved).
- He pictures the real thing if he has its keepsake, and not otherwise. A keepsake changes no other figure (proved).
- No keepsake is lost before his farewell, when he hands down only the newest (proved).

### What he remembers, and his own cord

- He remembers a thing once he has its keepsake, or has felt a cord of it to the end, in a bundle or from the rafter. He remembers it in no other way, and places aren't things (proved).
- He forgets nothing while he serves. A new runner remembers only his keepsake, though the old man's last count is still in the sky (proved).
- **Tie a cord** takes out his own. He can choose any thing that he remembers for it to count, and no other, and choosing keeps the knots (proved). Until he chooses, it counts the first on the list.
- Tying or untying a knot changes the count by that knot's worth, unless it would go above 140 or below 0 (proved).
- A tenth one becomes a ten, and a tenth ten a hundred. Untying breaks up a bigger knot when it must. These exchanges account for every knot that comes or goes (proved).
- The news tells of each exchange, and of why a step is refused.
- The sky goes by the cord's count (proved). Within two seconds it has the figures, over the thing's own place. A bare cord has no figures and no place.

### The rafter

- A farewell hangs his cord as he left it, unless it's bare, and the boy starts a bare one. Nothing else in the story changes the rafter (proved).
- The rafter holds seven cords, oldest first. An eighth displaces the oldest, and the rest keep their order (proved).
- Each is dyed like its runner's tunic, and labeled with who tied it and what it counts, but not with its number. Touching one takes it out.

### A cord that's out

- No cord is out during a traveler's visit, the boy's coming or the farewell. At any other time a hung one can be, and so can his own if he remembers something (proved).
- While it's out the story stands still. The hour, his place in the errand, the bundle's count and the traveler's gift all stay as they were (proved).
- **Put it away** goes back to the story. He can do that, or take out another cord of either kind, at any moment.
- Pause and Hurry are unavailable meanwhile. Afterward a pause still holds, and a hurry is over.

### The try

- When he has felt a hung cord to its end, he tries the guess of the runner who tied it, as it was before any gift. Nothing else gets a try, so the horizon is his own throughout (proved).
- He goes straight to his own picture if the old guess is the same, if it has a piece that he hasn't seen, or if he has the thing's keepsake (proved). The page doesn't say why. A keepsake from another tab ends a try at once.
- The old guess has formed two seconds after the count's end, and stays until five. His own picture has formed by seven. The count stays the same throughout, and so does his wall (proved).
- For those five seconds the captions give the old guess's pieces and its thought, and the news says whose it is. Then both become his own.

### Pause, Hurry and Sound

- While **Pause** is down the story never moves on by itself, though he goes on counting. He keeps the bundle even at the far hut. Once it's let go, he hands over at the next frame if he has arrived and finished his count (proved).
- If the device asks for less motion, the page opens paused.
- **Hurry to the next visitor** runs on to the next traveler, or to the boy.
- The story's seconds stretch on a device that draws under four frames a second.
- **Sound** is off until you ask for it. Tying a knot makes none, and nor does a try.

### Saving

- The browser keeps his errand, his keepsakes, what he remembers, his cord and the rafter. A reload or a crash goes back to the trumpet of the errand that he was on.
- **Begin again** happens only after a yes, and nothing else writes the save but the story's own saving (proved). It forgets all that the browser kept, even while paused.
- No save stops the page. If its errand can be read, that's kept, with every keepsake, memory and hung cord that can be read, in order. Of more than seven good hung cords, the last seven are kept.
- The rest is left out, such as an unknown thing, an impossible count or a field with an unknown name. A list that isn't a list is empty, and an unreadable cord of his own is bare.
- A readable cord of his own is kept even if he no longer remembers its thing, but that thing isn't offered as a choice.
- If the errand or the whole save can't be read, the story starts from the beginning. A tab that's already open goes on from where it was instead, and saves over it.
- An errand above 1,000,000,000 can't be read (proved). Play goes on past that errand, and its save can't be read at the next opening.
- A repeated keepsake counts once (proved), and so does a repeated memory. Each keeps its first place.
- A save is sound just when Stet's strict reader takes all of it, and its errand is within the limit. Nothing in a sound save is lost but repeats (proved). A missing field is no loss, so an older save opens with a bare cord and an empty rafter.
- A save that isn't sound gets a notice over the sky, which says what happened and stays until it's dismissed. It comes again at a reload, until the story has saved what was kept. A sound save gets none, and nor does a first visit.
- Only Begin again writes the save without calling the check for a loss first (proved). So an open tab is told too, at the latest when it next saves.

### Tabs

- Tabs share one life. When one saves, the others take it up, and one that missed the save does so when it next has something to save. When two tabs race, one gift is kept, and both show it.
- Another tab's knot, choice or memory leaves this tab's runner where he is.
- The end of an errand in another tab sends him to the next trumpet. A paused tab follows too, as far as the next bundle, and stays paused.
- A cord that's out stays out through that, unless the runner has changed or begun again.

### The screen

- A picture can hold only the eight colors. The trumpet, the fire, the pets and the gifts stand out whole in the close view.
- On a phone whose window is at least 360 by 640, held either way, the page opens with the whole pass, the news and all three cords in view. Each cord is at least 40 pixels wide to the finger.
- At 360 by 640 and 844 by 390, a cord that's out is in view with its controls, the pass and the news. Each control is at least 40 pixels each way, and none moves as he ties or tries a guess.
- Where the cords' names would crowd each other, the middle one goes lower. Nothing lies over a cord or a name, and a cord's outline crosses no name.
- At any width from 360 up, neither the dateline nor the news moves the pass or the cords.
- Every picture is back within two seconds of the browser's recovering from a graphics restart.

## The code

- site/src/rules/ has the rules and their claims, with no vars or views. Start at story.stet, whose parts are in story/. The try is in trying.stet, and vision.stet says what's in the sky.
- site/src/art/ turns a story into pictures, without a browser.
- The files beside those folders are the page. playback.stet has the story and its pace, and saving.stet has the save.
- Each of those three folders has a helpers.tests that its tests share. test/ has two scripts that drive the built page, for what a page test can't do.

The page uses Stet's look, restyled, its dialog, and toasts for a damaged save. The news isn't a toast, since it has to stay under the picture for as long as it's true. It leaves out data_table, since the keepsakes are a few pictures and not a table. It leaves out combobox, since there are at most twelve things to choose from, and typing would bring a phone's keyboard up over the cord. It has no shortcuts or tooltips, since every other control is a labeled button.
