# Reviews

## 2027-01-09, of bb43dda

Loaves are written as they are in a link. Each bug was seen on the built site in headless Chromium, in a window of 1280 by 800. None loses saved work, and Undo takes back each wrong step.

### Bugs, worst first

1. **Clicking a cut's number can pick another cut.** Delete and the other tools then change the wrong one.
   - On the stage: with `free_20.45.6_40.-45.6`, Repeat from cut 1, as in the ticket's case 5, and press Escape. The corners show 4, 5, 6 and 7. Click the 5, three pixels right of its middle. That should pick cut 5, whose number it is. It picked cut 1, and Delete then removed the cut at 20 cm and left the one at 100 cm. Of 27 clicks on the 5, 6 and 7, all within the numbers' circles, 11 picked the hidden cut 1, 2 or 3.
   - On the board: with `knot_40.15.0_43.15.6` and no cut selected, both numbers can be read. Click the middle of the 1. That should pick cut 1. It picked cut 2, and Delete left `knot_40.15.0`. A tap on a screen 390 px wide picks cut 2 as well. Cuts that are 4 cm apart are picked rightly.

2. **One kind of cut that leaves exactly 1 cm of crust is refused, so "won't close this" can be false.** README.md asks for "at least 1 cm", and cuts of 45° left and 45° right that are 6 cm apart leave just that, and are allowed. Cuts of 15° and 60° that lean opposite ways leave exactly 1 cm at 6 cm too, since tan 15° + tan 60° = 2. So they should be allowed, and they aren't.
   - In `free_30.60.6_64.15.10_83.-15.8`, Close the loop says "Four more cuts won't close this." It should offer a way. By my own model, `89.60.6_102.15.10_123.-15.8_142.45.5` leaves the ends 3 mm and 2° apart, with nothing colliding. The page won't let that first cut be made by hand either. This is rare: it was so for 2 of 1,265 random loaves that got that answer.
   - In `free_20.-60.6_26.-60.6_50.15.6`, with cut 2 selected, Repeat is disabled. It should make copies, beginning with `56.-60.6`.

3. **Clicking the bottle cuts bread that's hidden behind it.** With the finished `spiral_15.-45.7_29.45.6_44.-45.7_58.45.6_73.-45.7_87.45.6_102.-45.7_116.45.6`, press S three times and click the bottle's label, at (450, 450) in the window. Nothing should be cut, since cuts are made "by clicking the bread" and no bread shows there. It made a cut at 34 cm, behind the bottle. Clicking the glass at (440, 338) made one at 93 cm.

4. **The frame's corners are drawn wrongly from the side.** With the finished `frame_15.45.6_35.-45.6_65.45.6_85.-45.6`, press A six times. Its corners are flush, so only crust should show there. Half of a white cut face is painted over the crust at the bottom left corner, like a hole. At the bottom right, some of the joint that's behind the picture is painted over the picture.

### For the owner to decide

README.md allows each of these.

- **Should a double click, or holding R, repeat more than once?** From cut 1 of `free_10.45.6_50.30.3`, one press gives pieces of 10, 40, 10, 40 and 10 cm, and a tail of 40. A double click adds another 10 cm piece, which breaks the pattern. Holding R adds three, each with its own notice and its own step to undo.
- **Should Repeat say why it's disabled?** From cut 2 of `free_20.45.0_25.45.1_50.-45.2` it's disabled with 100 cm of tail left, since the first copy would come too near the last cut. Nothing on the page tells the player so.
- **Is "the least of a sliver" meant of all ways, or of the five that are offered?** It's true only of the five. For `knot_9.-45.6_23.45.8_38.-45.3_51.30.6`, the first way's shortest new piece is 13 cm. `76.-30.2_106.-45.7_122.60.5_165.45.9` also closes the loop, has none under 15 cm, and isn't offered.

The owner has already settled the other gaps that README.md names: the 5 mm and 3°, a replaced loaf that doesn't outlast a reload, and the rare knots that are taken for rings.

### What was tried

- **The rules, against a model written for this review.** That covered 47,000 Repeats, and the ends and collisions of 31,000 loaves. It also covered 153 searches, by trying every set of up to four cuts, and 15,000 closed loops, by another test for knots. Bug 2 was the only difference.
- **The page,** by mouse, keys and touch. I tried the ticket's seven cases, keys while a dialog is open, double clicks, and a drag that ends off the board. I also tried two tabs, replacing a loaf and getting it back, full storage, bad links and searching offline. In 14,000 random steps nothing panicked, and the list of cuts always matched what was saved.
- **The largest loaves.** A Repeat of 167 cuts, and a twist after it, each took about 0.2 seconds. A recipe of 68 cuts printed in full.
- **Not tried:** any browser but Chromium, a real phone, and a screen reader.

## 2027-01-09, a second review, of 603036e

The code is as the first review found it, so its four bugs stand, and aren't repeated here. Each bug below was seen on the built site in headless Chromium, in a window of 1280 by 800 unless a phone is named. A phone is an emulated touch screen of 390 by 844.

"The knot" is the baker's finished one: `knot_9.-45.6_23.45.8_38.-45.3_51.30.6_69.-45.6_83.45.8_98.-45.3_111.30.6_129.-45.6_143.45.8_158.-45.3_171.30.6`.

### Bugs, worst first

1. **A click on a cut's number on the board moves the cut, if the mouse slips by one pixel.** With the knot, press on the 1 at (81, 695) and let go at (82, 695). That should only pick cut 1, as a click on the stage does when it slips by up to 4 pixels. It moved the cut from 9 cm to 10 cm, which left the ends 1.4 cm apart and colliding. The change was saved, and after a reload there was no Undo for it. Of 52 such clicks, spread across four numbers, 11 moved the cut.

2. **On a finished piece, dragging the bread can twist a joint that's hidden behind it.** With the knot and no cut selected, the stage shows no numbers, and (492, 258) is plain crust on piece 9. Drag from there to (520, 275). That should twist cut 8, since you twist "by dragging the piece after a cut". It twisted cut 3, at the back of the knot, from 3 notches to 6. A click there picks cut 3, and doesn't cut the bread. Cut 11 is picked through piece 5 at (338, 390), and the finished spiral of the ticket's case 3 does the same with cuts 2 and 6. Unlike the first review's bug 1, nothing is drawn there to aim at or to avoid.

3. **On a phone, one tap too many on Do it for me cuts the piece that it has just finished.** Take the knot without its last cut, open Hint, and tap Do it for me twice, about 150 ms apart. The knot should be left finished with the baker's twelve cuts. The second tap landed on the bread where the button had been, and added `43.30.0`, which is then saved with the rest. On a screen of 412 by 915 it added `125.-30.0`.

4. **Undo forgets, so a replaced loaf can be lost without a reload.** README.md says that Undo "lasts until you reload or another tab changes that loaf". With `free_30.45.6_60.30.2`, press Heart, pick a cut and press Up 1,000 times, as holding it for about 35 seconds would. Undoing everything should bring the first loaf back. Undo stopped at the heart and was disabled, and the first loaf was gone. Few players will take so many steps.

5. **From above, the bottle is painted through bread that passes over it.** With `spiral_28.60.4_57.-45.5`, press W seven times. The tail clears the bottle's mouth and nothing collides, so it should hide that part of the bottle. Jagged patches of green glass and red foil are painted on top of the tail, as if it ran through the bottle.

6. **On a phone, an offer doesn't bring the board's marks into sight,** though README.md says that it does. With `knot_9.-45.6_23.45.8_38.-45.3_51.30.6`, tap Close the loop. All four marks are below the bottom of the screen. With an uncut frame, two of the four are off to the right. The list of the way's cuts does show.

7. **In a light high-contrast theme, the chalk can hardly be seen.** With `forced-colors: active` emulated, open `knot_9.-45.6_23.45.8` and pick cut 1. The chalk line should show while Chalk guide is on. The stage turns white and the chalk stays white or nearly so. The board's lengths and the selected cut's line all but vanish too.

### For the owner to decide

- **How is a spiral's climb meant to be measured?** `spiral_15.-45.7_29.45.6_44.-45.7_58.45.6_73.-45.7_87.45.6_102.-45.7_115.45.4` has climbed over 20 cm by the end of its second turn, and then its tail dips. It's refused, with "Climbs 15 cm on the way" reading 14 cm, which is the height of its tip above its heel. Yet `spiral_14.-45.7_28.45.6_42.-45.7_56.45.6_70.-45.7_84.45.6_98.-45.7_103.-30.11_111.45.7_112.45.1_120.60.6`, whose tip is only 13 cm up, reads 21 cm and is finished. README.md doesn't say which height counts.
- **Should a swipe along the bread on a phone's board scroll it?** Half of the board is off the screen. With the knot, 11 of 21 swipes that began on the bread, below the numbers, dragged a cut instead. One from (216, 666) moved cut 4 from 51 cm to 43 cm. README.md says only that a cut's number is dragged.
- **Should Left and Right move the cut just after a challenge is clicked?** Click Closed knot, press C, and press Right. The page goes to Free play, since the tabs still have the focus. The list of keys says "Move the cut toward the tip".

### What was tried

- **The spiral's goals, against a model written for this review.** The turns, the climb and the bread that sticks out agreed on all of 1,500 near spirals, of which 442 were finished.
- **What a click on the stage hits,** against a model of which piece is in front, at about 1,300 points on the finished frame, spiral and knot. Apart from bug 2, five clicks within 2 cm of a joint cut the piece on its other side.
- **The shop window and recipes.** I took out five pieces and put them all back, and printed from dark mode with the window open behind. A window of 100 pieces opened in 2 seconds, and one of 300 in 4.5.
- **Nine sizes of screen,** from 320 by 568 up, and phones on their sides. No control that I checked was covered or out of reach, and the page never scrolled sideways. On screens of 360 px or less, a recipe's list does.
- **Other input and faults.** I tried double clicks on seven buttons that go away or open something, Caps Lock, a Russian keyboard's Undo, and keys with the focus on the switch and the list. I also tried damaged storage, and a search after the connection came back. Only bug 3 came of those.
- **Not tried:** any browser but Chromium, a real phone, and a screen reader.
