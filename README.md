# What the Cords Carry

An Inca relay runner spends his years on one mountain pass, and pictures in the clouds the places whose knotted cords go through his hands. It's a web page in eight colors of pixels, written in Stet. Stet's pages are experimental, and this one has been tried only in Chromium.

    stet run --watch    # serves it at http://127.0.0.1:8080
    stet prove          # proves the claims
    stet test           # runs the tests, some of which need Chromium
    stet test --scripts # also runs test/'s scripts, which need Python and Chromium
    stet release        # writes the site to site/dist

**Touch a cord** as he runs, or touch the pass itself. His thumb goes down the knots, a cloud gathers for each thing counted, and then the clouds become his guess at it. Touch again to hurry his thumb. Once the clouds have taken shape, the same cord starts over, and the pass goes on to the next one. Left alone, he counts one cord himself.

**Pause** stops the pass, but not the counting, and he keeps the bundle even at the far hut. **Hurry to the next visitor** runs on to the next traveler, or to the boy who takes his place. A life lasts about a quarter of an hour without it. **Sound** is off until you ask for it. The browser keeps his age, his keepsakes, what he remembers, his cord and the rafter until you **Begin again**.

**Tie a cord** stops the pass and takes out a cord of his own. Choose what it counts, tie and untie its knots, and the sky follows. At his farewell it's hung **on the rafter**, where a touch has a later runner feel it, try the old man's guess, and then picture it in his own way. **Put it away** goes back to the story.

## The rules that it keeps

The proofs cover the story: the knots, the figures, their spots in the sky, and where he is. They don't rule out a panic, and they leave these to the tests, for every rule below:

- **What's drawn and what's saved.** The tests mostly read back the pictures that the page paints.
- **The controls.** That a button or a touch of the pass reaches the right cord, and that Pause and Hurry set the pace.
- **The clock.** The proofs count the story's own seconds, and not real ones. Those stretch on a device that draws under four frames a second, which is allowed.

| Rule | Proved | Only tested |
|-|-|-|
| The knots are honest base-ten numbers. | A cord's hundreds, tens and ones are its count's digits, in that order. He feels those very knots, on the cord that was touched. Each touch or short wait moves him on by one knot, and at the end they add up to the count. | The drawing of the knots, which is read back for every count from 1 to 140, and from the close views of 42 bundles. The numerals, and that felt knots turn white. |
| The clouds show that many things. | Each cloud has its own spot in the sky, and no two touch, however they drift. He has looked up before he feels the first knot. Touching a cord never sets its count back before the clouds have taken shape. His picture of a place shares no piece with his picture of anything from there. | That one cloud is drawn for each thing counted so far, until they fade as he rests. That each finished figure is in one piece, and that looking up clears the ordinary clouds. |
| He never pictures a shape that he hasn't seen. | Every piece of every figure is one of his keepsakes, or is on the list of what's around him. That includes an old guess that he tries, and a shape that a cloud is changing from. The one exception is the figure that fades at a farewell, which is made of what the old man saw. | That everything on a runner's list comes into view during his life. That each cloud has the shape of its pieces' drawings, and that no two drawings have been swapped. |
| A real object corrects that part of his sky for good. | He pictures the real thing if he has its keepsake, and not otherwise, even for a hung cord. A keepsake changes no other figure. Travelers come and choose their gifts as is said below, and always leave them. Nothing else in the story adds a keepsake, and none is lost before his farewell. | That the gift is drawn in his hands and on his wall. That keepsakes outlast a reload, a second tab, a tab that missed a save, and a simulated crash. |
| He has never been farther than the next hut. | While he serves, he's always between the two ends of his run. His last run finishes at his own hut. | That he's drawn there, with a hut just beyond each end. |
| He slows, until a younger runner brings different clouds. | After the same time on the road an older man is never ahead, and he's still running when a younger one arrives. Each errand before his last ages him. The boy comes at 55, and only a farewell changes the runner. The new one is 16 and from another kind of home, and none of his guesses has the same set of pieces as the old man's. | That the farewell does follow the boy's coming. That he's drawn older, and that the sky is redrawn. |
| He remembers what he has felt to the end. | He remembers a thing from the moment that he gets to the end of its cord, or has its keepsake, and in no other way. Those are the things that his own cord can count. He forgets nothing while he serves, and a new runner remembers only his keepsake. | That the page offers those things. That memories, his cord and the rafter outlast a reload, are shared by tabs, and go at Begin again. |
| His own cord is an honest number too. | Tying or untying a knot changes the count by that knot's worth, unless it would go above 140 or below 0. Choosing another thing keeps the count. The exchanges, such as ten ones for a ten, account for every knot that comes or goes. The sky goes by the cord's count, and what's proved above of knots, spots and shapes holds for this cord and for a hung one. | The words of the news. The drawing of his cord and its numeral, which is read back from 0 to 140. That its figures and their place are drawn within two seconds, and none for a bare cord. |
| A cord that's out leaves the story where it was. | Nothing that's done with his own cord or a hung one changes the hour, his place in the errand, the bundle's count or the traveler's gift. No cord is out during a visit or a farewell. At any other time a hung one can be, and so can his own if he remembers something. | That a pause holds and a hurry ends. That another tab's knot doesn't move him. |
| A hung cord says just what its runner left on it. | Nothing in the story changes the rafter but a farewell. That hangs his cord as he left it, unless it's bare. An eighth displaces the oldest, and the rest keep their order. A runner feels the very cord that was touched, one knot at a time. | That the rafter is saved, and shared by tabs. Each cord's label, and its drawing, which is read back for every count. |
| While Pause is down, the story never moves on. | A paused frame doesn't change the hour, his place in the errand, his bundle or his wall, and he goes on counting. Once it's let go, he hands over at the next frame if he has arrived and finished his count. | That the page plays its frames this way, and that another cord can be felt at the far hut. Begin again and another tab's errand still move a paused tab. |
| He tries the old man's guess first. | The guess is the old man's from before any gift. It's tried unless it's the same as his own picture, he has the thing's keepsake, or it has a piece that he hasn't seen. It has formed two seconds after the count's end and stays until five, and his own has formed by seven. The count stays the same throughout. Until his own has formed, a touch of the finished cord does nothing, and after that it starts the count over. Only a hung cord's figures get an old guess, and it shares no piece with his horizon. Trying changes nothing on the rafter or the wall. | That the right number of figures is drawn in each shape, before the change and after it. Partway through it, only an eye has checked them. The captions and the news, and that there's no new sound. |
| Touching a cord or its name feels that cord, and no other. | | That nothing lies over any bundle's cords or names in nine windows, nor over a hung cord's name. That a broad finger on the ends of every name reaches its cord, in three. |
| No save stops the page, and nothing in one is lost untold. | Whatever is opened has an errand of at most 1,000,000,000, and each keepsake once. A save counts as sound just when Stet's strict reader takes all of it and its errand is within the limit, and then nothing in it is lost but repeats. Only Begin again writes the save without the check for a loss being called first. | What's kept of a damaged save, and the order of the keepsakes. That the check shows the right notice. That an opened life plays on without a panic. |
| Every picture is back within two seconds of the browser's recovering from a graphics restart. | | A script crashes Chromium's graphics process, with each kind of cord in hand. Each canvas of the paused page has to come back pixel for pixel, with the words unchanged, and none of a running page may be blank. |
| The pass goes through dawns, rains and frosts, and the sea moves. | | The sky and the grass by hour and season, the stars, rain and frost each in its own season, and the sea's drift and swell. |

- **Eight colors.** A picture's pixels can't hold any other. It's tested that each reaches the canvas as its own color.
- **Begin again.** It's proved to happen only after a yes, and that nothing writes the save but it and the story's own saving.
- **Sound.** It's tested which moments make a sound, and that turning it off hushes the speaker. No test checks the notes themselves, and nobody has listened to them.
- **Drawings.** It's tested that the trumpet, the fire, the pets and the gifts stand out whole in the close view, and that nobody stops on a thing along the road. Only an eye checks that a drawing is a good likeness.
- **Layout.** It's only tested, in Chromium and in one font. The tests check what's in view on five sizes of phone, and that nothing jumps in thirty windows. At 360 by 640 and 844 by 390 they also check his cord's controls, the cords' outlines and a try of the old guess.

## His own cord, and the rafter

- He remembers a thing once he has felt a cord of it to the end, in a bundle or from the rafter, or has its keepsake. Places aren't things. A new runner remembers only his handed-down keepsake, though the old man's last count is still in the sky.
- His cord counts one of the things that he remembers: the first on the list, until another is chosen. Choosing again keeps the knots.
- A tenth one becomes a ten, and a tenth ten a hundred. Untying breaks up a bigger knot when it must. The news tells of each exchange, and of why a step above 140 or below 0 is refused.
- Within two seconds the sky has that many figures, over the thing's own place. A bare cord has no figures and no place. Tying makes no sound.
- At his farewell his cord is hung, unless it's bare, and the boy starts a bare one. The rafter holds seven, oldest first, and an eighth displaces the oldest. Each is labeled with who tied it and what it counts, but not with its number. It's dyed like its runner's tunic.
- When he has felt a hung cord to its end, he first tries the guess of the runner who tied it, as it was before any traveler put it right. The clouds have that shape within two seconds, the captions give its pieces and its thought, and the news says whose it is. The place on the horizon is his own throughout.
- Five seconds after the count's end the clouds start to change, and the captions and the news become his own. By seven seconds the clouds are his own picture.
- There's nothing to try if the two pictures are the same. He tries no guess with a piece that he hasn't seen, since he never pictures such a shape, and none at a thing whose keepsake he has, since that's corrected for good. He goes straight to his own picture, and the page doesn't say why.
- A keepsake that comes from another tab ends a try at once. On a very slow device, a try's seconds stretch.
- A hung cord is hurried by touching it or the pass. From the count's end until his own picture has taken shape, neither touch does anything. After that either one starts it over, old guess and all. He can put it away, or take out another, at any moment.
- No cord can be taken out during a traveler's visit, the boy's coming or the farewell. His own also needs him to remember something. He can go straight from his own to a hung one, and back.
- While a cord is out the story stands still, even partway through a count, and Pause and Hurry are unavailable. Afterward a pause still holds, and a hurry is over. Neither kind of cord has a say in a traveler's gift.
- At 360 by 640 and 844 by 390, the pass, the news, his cord and its controls are in view together. Each control is at least 40 pixels each way, and none moves as he ties.

## Opening a save

- If its errand can be read, that's kept, with every keepsake, memory and hung cord that can be read, in order. Only the others are left out, such as an unknown thing or an impossible count. Of more than seven good hung cords, the last seven are kept.
- A list that isn't a list is empty, and an unreadable cord of his own is bare. A field with an unknown name is left out too.
- If the errand or the whole save can't be read, the story starts from the beginning. A tab that's already open goes on from where it was instead, and saves over it.
- An errand above 1,000,000,000 can't be read. Play goes on past that errand, and the save then can't be read at the next opening.
- A repeated keepsake or memory counts once, in its first place, with no notice.
- A readable cord of his own is kept even if he no longer remembers its thing, but that thing isn't offered as a choice.
- A notice over the sky says which of those happened, until it's dismissed. It comes again at a reload, until the story has saved what was kept. A tab that's open is told too, at the latest when it next saves.
- A first visit gets no notice, and nor does a sound save. A missing field is no loss, so an older save keeps its errand and keepsakes, with a bare cord and an empty rafter.

## Where the brief was silent

- Counts run from 1 to 140, which is what the sky can show one by one. While he's counting, it has as many plain clouds as he has felt so far.
- The distant place is a tinted bank of cloud along the horizon. It isn't part of the count.
- We see one errand in every three years, from when he's 16 until he's 55. A day lasts a minute, and each dawn is the next season.
- Travelers come at 19, 28, 40 and 49. The one at 40 brings the place that the bundle came from, and the others bring the thing that he counted last. If he has that keepsake already, they bring the other of the two. If he has both, nobody comes.
- People walk past the things along the road, but nobody stops on one. A traveler's llama waits by the hut, clear of the fire and the pot.
- "For good" means for the rest of his life. At his farewell he walks off past his own hut, down to the village, and hands down only his newest keepsake.
- The runners are a herder's, a weaver's and a fowler's son in turn. Three kinds are enough, so the fourth guesses as the first did.
- On a phone whose window is at least 360 by 640, held either way, the page opens with the whole pass, the news and all three cords in view. Each cord is at least 40 pixels wide to the finger. Where the names would crowd each other, the middle one goes lower. A cord's outline crosses no name, and every letter of a name reaches its own cord.
- At any width from 360 up, neither the dateline nor the news moves the pass or the cords.
- A reload or a crash goes back to the trumpet of the errand that he was on. If the device asks for less motion, the page opens paused.
- Tabs share one life. When one saves, the others take it up, and one that missed the save does so when it next has something to save. When two tabs race, one gift is kept, and both tabs show it.
- Another tab's knot, choice or memory leaves this tab's runner where he is. The end of an errand there sends him to the next trumpet, but a cord that's out stays out, unless the runner has changed or begun again. A paused tab follows too, and stays paused.
- The way of knotting numbers is real. The messages, the people and the guesses are invented.

## The code

site/src/rules/ has the rules and their claims, with no vars or views. site/src/art/ turns a story into pictures, without a browser. The files beside those folders are the page, whose state is in playback.stet. test/ has two scripts that drive the built page, for what a page test can't do.

It uses Stet's look, restyled, its dialog, and toasts for a damaged save. The news isn't a toast, since it has to stay under the picture for as long as it's true. It leaves out data_table, since the keepsakes are a few pictures and not a table. It leaves out combobox, since there are at most twelve things to choose from, and typing would bring a phone's keyboard up over the cord. It has no shortcuts or tooltips, since every other control is a labeled button.
