# What the Cords Carry

An Inca relay runner spends his years on one mountain pass, and pictures in the clouds the places whose knotted cords go through his hands. It's a web page in eight colors of pixels, written in Stet. Stet's pages are experimental, and this one has been tried only in Chromium.

    stet run --watch    # serves it at http://127.0.0.1:8080
    stet prove          # proves the claims
    stet test           # runs the tests, some of which need Chromium
    stet release        # writes the site to site/dist

**Touch a cord** as he runs, or touch the pass itself. His thumb goes down the knots, a cloud gathers for each thing counted, and then the clouds become his guess at it. Touch again to hurry his thumb. Left alone, he counts one cord himself.

**Pause** stops the pass, but not the counting. **Hurry to the next visitor** runs on to the next traveler, or to the boy who takes his place. A life lasts about a quarter of an hour without it. **Sound** is off until you ask for it. The browser remembers his age and keepsakes until you **Begin again**.

## The rules that it keeps

| Rule | Proved | Only tested |
|-|-|-|
| The knots are honest base-ten numbers. | A cord has as many hundreds, tens and ones as its count's digits, in that order. A finished reading comes to that count. | The drawing of the knots, which is read back from its pixels for every count from 1 to 140. |
| The clouds show that many things. | The layout gives one spot for each cloud that's asked for. All are in the sky, and no two touch, however they drift. | That one cloud is drawn for each thing counted so far, that each finished figure is in one piece, and that the ordinary clouds have gone. |
| He never pictures a shape that he hasn't seen. | Every piece of every figure is one of his keepsakes, or is on the lists of what's around him. | That everything on those lists is drawn on his pass, and that the clouds are drawn from those figures. |
| A real object corrects that part of his sky for good. | He pictures the real thing just when he has its keepsake, which changes no other figure. As the story runs, only a traveler adds a keepsake, and none is lost while he serves. | That travelers come, and that keepsakes outlast a reload and a second tab. |
| He has never been farther than the next hut. | His position is always between the two huts. | |
| He slows, until a younger runner brings different clouds. | Each crossing is given longer than his last. His successor is younger, quicker and from another kind of home, and guesses everything differently. | That the story gets there, and the sky is redrawn. |

There are eight colors because a picture's pixels are of a type that has eight cases. It's also proved that Begin again happens only after a yes. Which moments make a sound is tested, but nobody has listened to the sounds.

## Where the brief was silent

- Counts run from 1 to 140, which is what the sky can show one by one. While he's counting, it has as many plain clouds as he has felt so far.
- The distant place is a tinted bank of cloud along the horizon. It isn't part of the count.
- We see one errand in every three years, from when he's 16 until he's 55. Travelers come at 19, 28, 40 and 49, and bring whatever he was just picturing. A day lasts a minute, and each dawn is the next season.
- "For good" means for his life. He takes his keepsakes home, and leaves the newest to the next runner.
- The runners are a herder's, a weaver's and a fowler's son in turn, so the fourth guesses as the first did.
- A reload goes back to the trumpet of the errand that he was on. If the device asks for less motion, the page opens paused.
- The way of knotting numbers is real. The messages, the people and the guesses are invented.

## The code

site/src/rules/ has the rules and their claims, with no vars or views. site/src/art/ turns a story into pictures, without a browser. The files beside those folders are the page, whose state is in playback.stet.

It uses Stet's look, restyled, and its dialog. It leaves out toasts, since the news has to stay under the picture for as long as it's true, and data_table, since the keepsakes are a few pictures and not a table. It has no shortcuts or tooltips, since every control is a labeled button.
