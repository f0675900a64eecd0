# Tie a Baguette in Knots

This is a puzzle for the browser. A baker wants a window display, and has only straight loaves. You slice one on the slant and twist the pieces against each other until it frames a picture, climbs a bottle and, last, ties itself in a closed knot. There's a spare loaf for free play.

The page is written in Stet, and draws on a 2D canvas. To start it, run this with Node 22.15 or later, and open the address that it prints.

    stet run --watch

## Make a first piece

The large picture is the *stage*. Under it, the *board* shows the same loaf lying straight.

1. Click **Pick up the knife**. You have a loaf of 100 cm, and an order for a picture frame.
2. Click the leftmost **+** on the board. That makes the baker's first cut, at 15 cm.
3. Click **6** on the Twist dial. The loaf turns a square corner.
4. Do steps 2 and 3 three more times. The ends meet, and the stage says "Magnifique !"
5. Click **Put it in the window**. The piece's recipe opens, which you can print or send as a link.

| Piece | Length | Ends at | Slant | Twist |
|-|-|-|-|-|
| 1 | 15 cm | 15 cm | 45° right | 6 notches |
| 2 | 20 cm | 35 cm | 45° left | 6 notches |
| 3 | 30 cm | 65 cm | 45° right | 6 notches |
| 4 | 20 cm | 85 cm | 45° left | 6 notches |
| 5 | 15 cm | the tip | | |

The ? button lists the keys.

## The rules

The *heel* is the end of the loaf that's held still, and the *tip* is the other end. The *tail* is the piece beyond the last cut, or the whole of an uncut loaf.

### Cuts and twists

- The knife comes straight down, at a whole centimeter and at 15°, 30°, 45° or 60° either way, so every cut can be made on the straight loaf first. The pieces' center lengths always add up to the loaf's.
- A cut *fits* if it leaves at least 1 cm of crust beside its neighbors, and keeps out of the last 5 cm of each end. A cut that's moved stops where the room runs out.
- A new cut is untwisted, and leans against the cut before as nearly as it can. **Add a cut** goes to the place that's farthest from any cut or end, of those where a cut fits.
- A twist is 0 to 11 whole notches of 30°, clockwise as seen from the heel, and moves only the bread beyond it. Six notches bend the loaf by twice the slant, and any other twist takes it out of its plane.

### Finishing a piece

Any loaf that meets its challenge's goals with no collisions is finished, and can go in the shop window.

- **A loop is closed** when the tip is within 5 mm of the heel and points the same way within 3°, each rounded to a whole number, since bread gives a little. The baker's own loops measure 0 mm and 0°, and a frame with a cut that's one centimeter out is open.
- **A frame** is a closed loop around the picture, with exactly four corners, all square.
- **A spiral** makes two turns and climbs 15 cm, with all of its center line within 14 cm of the bottle's axis and no higher or lower than the bottle. Its climb is the difference in height between the two points that are farthest around the bottle, one each way.
- **A knot** is a closed loop whose determinant isn't 1, which is never so of a plain ring.
- **Free play** needs only a corner.
- **A piece collides** if it overlaps the picture, the bottle, or a piece that it isn't joined to. The heel and the tip count as joined only in a closed loop, where they may press into each other by their 5 mm.
- **The bottle stands on a solid table** that has no edge, and a piece with any crust below the bottle's base collides with it. One that hits the glass too has two collisions, and the bottle is named first. The other challenges have no table.
- **A collision doesn't stop a twist.** The pieces turn red, and only the final shape is judged. The baker's own knot can't be twisted into place, so a recipe says to take the pieces apart and join them one at a time from the heel.

### Chalk and hints

- The chalk shows the baker's own shape, as a line on the stage and as + marks on the board. It's hidden when Chalk guide is off, when the piece is finished, and while a way to close the loop is offered. Free play has none.
- A chalk mark makes its cut with the baker's slant, if that fits. So does a click on the stage's bread within 2 cm of a mark, while the chalk shows.
- **Hint** spells out the first of the baker's cuts that's missing. **Do it for me** makes it, and removes your cuts from places where the baker makes none.

### Repeating pieces

Shape a pattern once, pick the cut that ends its first piece, and press **Repeat from here** or R. The *run* is that piece and every piece after it but the tail. Repeat cuts the tail into copies of those pieces, in order and run after run, in any challenge.

- Each copy is as long as its original, and ends in a cut of the same slant and twist, even a twist of 0. Copies that collide are still made.
- Repeat stops at the first copy that doesn't fit, so the last run may be only part of one. No copy is moved, slanted anew or skipped to make it fit.
- If even the first copy doesn't fit, however long the tail is, the button is disabled without saying why. R then does nothing, as it does while no cut is selected.
- Your own cuts don't change, the same one stays selected, and no bread moves on the heel's side of the first new cut.
- It's one step to undo, and the page says how many cuts it made. They're like any others, so changing one changes no other. To try another pattern, Undo, change it and repeat it again.
- Each press counts, even in a double click or while R is held. A second Repeat takes the copies as part of its run, and starts from the first piece again.

### Closing a loop

**Close the loop,** or L, looks for ways to bring the tip home, in any challenge but the spiral. A *way* is one to four new cuts in the tail, each twisted 1 to 11 notches, that fit and leave the loop closed with nothing colliding. Your own cuts don't change, and no bread moves on the heel's side of the new ones.

- If any way finishes the piece, only such ways count, and otherwise the page says that the way doesn't fill the order. Of the ways that count, only those with the fewest cuts are offered.
- Ways with the same slants and twists are one way, which is cut where its shortest piece is longest.
- Five ways are offered, or all if there are fewer. The first is the least of a sliver among those five, and each one after it is picked for being unlike those before. The same loaf always gets the same ones in the same order.
- Nothing changes until **Make these cuts,** which makes the way that's shown as one step to undo. Until then the stage shows it as see-through bread in place of the tail, and the board marks its cuts. An offer undoes any zooming in, scrolls the stage into sight, and scrolls the board sideways to its first mark.
- A search or an offer ends with Cancel or Escape, with any change to the loaf, and on leaving the challenge. One that has ended never shows an answer.
- If there's no way, the page says so. It says instead if a collision that doesn't involve the tail has to be mended first, or if the search can't be loaded, as when you're offline. The reason stays until it's dismissed, by its button or Escape, or until the loaf changes.

The search runs in a worker, so the page goes on working. In headless Chromium on four cores, ordinary loaves took from 0.3 to 2.5 seconds, and the slowest were knots with long tails. A knot of 56 cuts that was picked to be slow took 19 seconds.

### Presses and keys

Click the bread to cut it, on the stage or on the board. Twist by dragging the piece after a cut, or with the dial. Move a cut by dragging its number along the board.

- A press is a click until it strays by more than 4 pixels, or 10 for a finger. After that, a cut on the board moves as far as the pointer has from where it was pressed, to the nearest centimeter.
- A press within a number's circle goes to that cut. Where numbers, notches or chalk marks overlap, it goes to the one that's drawn on top.
- Elsewhere on the stage, a press goes to whatever is in front. The bottle and the picture hide the bread behind them, and count as air. So do an offered way and the tail that it hides.
- Over bread, a notch has to be hit on its dot. A press on the air goes to a notch or to thin bread that's within 12 pixels.
- A joint with no number is picked within 12 pixels of its middle, on the crust of one of its two pieces. A piece that points almost straight at you hides the joint at its far end.
- On the board, a press near several cuts' lines goes to the nearest. A click or a tap picks that cut, and a mouse can drag it. A finger drags a cut only by its number, and its swipe from anywhere else scrolls and changes nothing.
- One finger drags at a time. A second one that takes hold of a cut ends the first one's drag.
- While a challenge's tab has the focus, Left and Right change the challenge.

### The view

- Look around by dragging the air, or with W, A, S and D. Zoom with the wheel, a pinch, or I and O.
- The camera moves to keep the whole loaf in view. While the chalk shows on the knot or the spiral, it frames the chalk, any bottle, the bread up to 20 cm past the last cut and the selected cut's ring of notches, so the rest of the tail may run off the stage.
- Where chalk lines cross, the nearer one is drawn solid, and the farther one breaks off on each side of it.
- The bottle's table is drawn as a sheer cloth with the shadows on it, so bread that's under it shows through and can be dragged.

### Saving and Undo

- Your loaves and your window are saved in the browser, which can lose its last minute of saves if it's killed.
- Each challenge has its own Undo, which is forgotten when you reload or another tab changes that loaf.
- Put it on the bench, an idea and Fresh loaf replace a loaf without asking, and only Undo brings it back.
- A link or a saved loaf whose cuts don't fit is refused, like any other bad one. A fresh loaf takes its place on the bench, and the window doesn't show it.

## Known limits

- Undo keeps 1,000 steps, so a loaf that was replaced before those is lost.
- On a phone, an offer may leave the board's marks out of sight.
- On a phone, one tap too many on Do it for me can cut the finished piece.
- From the side, a frame can show a cut face through its crust, and a joint through the picture. From above, the bottle can show through bread.
- The chalk is hard to see in a light high-contrast theme.
- A few knots of ten or more crossings are called "only a ring", such as the one that goes three times around a doughnut and five times through it. No loaf is known to tie one.
- Stet's pages are experimental. This one has only been tried in Chromium, and never timed on a phone.

## What's proved, and what's only tested

`stet prove` proves these for every loaf:

- **Cuts.** The pieces' lengths are positive and add up to the loaf's, which no tool changes. Cuts stay in order and fit, and any that fit are accepted. The crust between them is exact, with nothing rounded.
- **Twists.** A twist is whole notches, and every piece on the heel's side of it stays exactly where it was.
- **Tools.** Each tool changes only the cut that it's for, and only in its own way. A move, a slant or a new cut is refused only for lack of room.
- **Hints.** A hint names a missing cut of the baker's, if there is one. After Do it for me, each cut is the baker's, or one of yours unchanged.
- **Finishing.** A loop is closed just when its ends meet in position and direction, and only then is it a knot or around the picture. A piece is finished just when it meets its goals and has no collisions.
- **Repeat.** It leaves your own cuts and bread alone, copies the run exactly, and stops only when the next copy doesn't fit. It's allowed just when it would make a cut.
- **Ways.** An offer has one to five true ways for your loaf, each rightly marked as filling the order or not. Making one adds exactly its cuts, moves no bread before them, and does nothing to another loaf. You're told to mend a collision just when there's one that doesn't involve the tail.
- **Saving.** A saved loaf or a link reads back as it was written. Whoever wrote it, it opens with exactly the cuts that it names, which fit, or not at all. Only a finished piece gets into the window.

The rest is only tested, by `stet test`, which needs Chromium. The proofs rest on the first two of these:

- **The measuring** is where a twist puts the bread beyond it, how far a slant reaches toward an end, and every distance, angle, turn and climb. It's also which things overlap, and whether a loop is knotted or goes around the picture. The proofs draw the right verdict from these measurements, and don't show that they're right. Only tests show that each is a number, without which rounding it would panic.
- **The page** is which cut a press picks, what each button and key does, Undo, the browser's storage, and all that's drawn or listed. Tests play it in a browser, and read back its lists, figures and pixels.
- **The page's choices** are where Add a cut goes, how a new cut leans, the order in which collisions are named, and which cuts Do it for me makes and removes. Tests also show that the hints finish each of the baker's orders.
- **The search** misses no way, so "won't close this" is true. Its ways differ, have the fewest cuts, and fill the order if any does.

## The code

It's all in site/src, and `stet release` writes the site to site/dist.

| Part | Files |
|-|-|
| The rules, with no vars or views | loaf, shape, body, solid, collisions, knot, winding, props, challenge, report, bench, exhibit, code, side |
| Closing a loop | homing finds the cuts that bring the tip home, clearance drops the loops that plainly collide, way judges the rest, and search picks among them. |
| The state | workshop (the loaf and Undo), shelf (the window), closing (the search and its offer), chalk, scene (the camera and the frame loop), and hand, board_hand and keys (input) |
| The picture | crust and ribbon make flat patches, sculpture puts them together, and paint sorts and lights them through camera and brush. paint_props, marks and chalk_line add the rest, and swing and tying move it. layout places the numbers and notches, and aim finds what's under a pointer. |
| The views | app, stage, offer, board, drawing, tools, inspector, order, cut_list, hints, ideas, portrait, recipe, shop_window, welcome |
| What the tests share | helpers makes loaves, playing works the page, and looking reads the stage. |

It uses Stet's look, icons, tabs, dialogs, toasts, shortcuts, data_table, undo, gestures, space and worker. It leaves two parts that might have fitted. extra/zoomable pans a flat picture, and the stage has to turn a solid one, so that uses extra/gestures. Tooltips are left out because they need a resting pointer or a keyboard, so the words that matter are on the page, where a phone shows them too.
