# Reviews

## 2027-01-09, of bb43dda

Loaves are written as they are in a link. Each bug was seen on the built site in headless Chromium, in a window of 1280 by 800. None loses saved work, and Undo takes back each wrong step.

### Bugs, worst first

1. **Clicking a cut's number can pick another cut.** Delete and the other tools then change the wrong one.
   - On the stage: with `free_20.45.6_40.-45.6`, Repeat from cut 1, as in the ticket's case 5, and press Escape. The corners show 4, 5, 6 and 7. Click the 5, three pixels right of its middle. That should pick cut 5, whose number it is. It picked cut 1, and Delete then removed the cut at 20 cm and left the one at 100 cm. Of 27 clicks on the 5, 6 and 7, all within the numbers' circles, 11 picked the hidden cut 1, 2 or 3.
   - On the board: with `knot_40.15.0_43.15.6` and no cut selected, both numbers can be read. Click the middle of the 1. That should pick cut 1. It picked cut 2, and Delete left `knot_40.15.0`. A tap on a screen 390 px wide picks cut 2 as well. Cuts that are 4 cm apart are picked rightly.

2. **One kind of cut that leaves exactly 1 cm of crust is refused, so "won't close this" can be false.** README.md asks for "at least 1 cm", and cuts of 45° left and 45° right that are 6 cm apart leave just that, and are allowed. Cuts of 15° and 60° that lean opposite ways leave exactly 1 cm at 6 cm too, since tan 15° + tan 60° = 2. So they should be allowed, and they aren't.
   - In `free_30.60.6_64.15.10_83.-15.8`, Close the loop says "Four more cuts won't close this." It should offer a way. By my own model, `89.60.6_102.15.10_123.-15.8_142.45.5` leaves the ends 3 mm and 2° apart, with nothing colliding. The page won't let that first cut be made by hand either. This is rare: it was so for 2 of 1,265 random loaves that got that answer.
   - In `free_20.-60.6_26.-60.6_50.15.6`, with cut 2 selected, Repeat is disabled. It should make copies, beginning with `56.-60.6`.

3. **Clicking the bottle cuts bread that's hidden behind it.** With the finished `spiral_15.-45.7_29.45.6_44.-45.7_58.45.6_73.-45.7_87.45.6_102.-45.7_116.45.6`, press S three times and click the bottle's label, at (450, 450) in the window. Nothing should be cut, since cuts are made "by clicking the bread" and no bread shows there. It made a cut at 34 cm, behind the bottle. Clicking the glass at (440, 338) made one at 93 cm.

4. **The frame's corners are drawn wrongly from the side.** With the finished `frame_15.45.6_35.-45.6_65.45.6_85.-45.6`, press A six times. Its corners are flush, so only crust should show there. Half of a white cut face is painted over the crust at the bottom left corner, like a hole. At the bottom right, some of the joint that's behind the picture is painted over the picture.

### For the owner to decide

README.md allows each of these.

- **Should a double click, or holding R, repeat more than once?** From cut 1 of `free_10.45.6_50.30.3`, one press gives pieces of 10, 40, 10, 40 and 10 cm, and a tail of 40. A double click adds another 10 cm piece, which breaks the pattern. Holding R adds three, each with its own notice and its own step to undo.
- **Should Repeat say why it's disabled?** From cut 2 of `free_20.45.0_25.45.1_50.-45.2` it's disabled with 100 cm of tail left, since the first copy would come too near the last cut. Nothing on the page tells the player so.
- **Is "the least of a sliver" meant of all ways, or of the five that are offered?** It's true only of the five. For `knot_9.-45.6_23.45.8_38.-45.3_51.30.6`, the first way's shortest new piece is 13 cm. `76.-30.2_106.-45.7_122.60.5_165.45.9` also closes the loop, has none under 15 cm, and isn't offered.

The owner has already settled the other gaps that README.md names: the 5 mm and 3°, a replaced loaf that doesn't outlast a reload, and the rare knots that are taken for rings.

### What was tried

- **The rules, against a model written for this review.** That covered 47,000 Repeats, and the ends and collisions of 31,000 loaves. It also covered 153 searches, by trying every set of up to four cuts, and 15,000 closed loops, by another test for knots. Bug 2 was the only difference.
- **The page,** by mouse, keys and touch. I tried the ticket's seven cases, keys while a dialog is open, double clicks, and a drag that ends off the board. I also tried two tabs, replacing a loaf and getting it back, full storage, bad links and searching offline. In 14,000 random steps nothing panicked, and the list of cuts always matched what was saved.
- **The largest loaves.** A Repeat of 167 cuts, and a twist after it, each took about 0.2 seconds. A recipe of 68 cuts printed in full.
- **Not tried:** any browser but Chromium, a real phone, and a screen reader.
