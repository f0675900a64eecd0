# Tie a Baguette in Knots

A baker wants a window display, and has only straight loaves. Slice one on the slant and twist the pieces against each other until it frames a picture, climbs a bottle and, last, ties itself in a closed knot. There's a spare loaf for free play.

It's a web page that draws on a 2D canvas, written in Stet. Stet's pages are experimental, and this one has only been tried in Chromium.

    stet run --watch    # serves it at http://127.0.0.1:8080
    stet test           # needs Node 22.15 or later, and Chromium
    stet prove
    stet release        # writes the site to site/dist

## How to play

- **Cut** by clicking the bread, on the stage or on the cutting board. Drag a cut's number along the board to move it.
- **Twist** by dragging the piece after a cut, or with the dial. Six notches is half a turn, which bends the loaf by twice the slant. Any other twist takes it out of its plane.
- **Repeat from here,** or R, saves making a pattern by hand. Shape it once, pick the cut that ends its first piece, and the tail is cut into copies of it. To try another, Undo, change the pattern and repeat it again.
- **Look around** by dragging the air, and zoom with the wheel or a pinch. On a keyboard, W, A, S and D look around, and I and O zoom.
- **If you're stuck,** the chalk line shows the baker's own shape, and Hint spells out the next cut. Any loaf that meets the goals counts.
- **Close the loop,** or L, looks for up to four more cuts that bring the tail home, and leaves yours as they are. Step through the ways that it offers, and make the one that you like. The spiral has no loop to close.
- **A finished piece** goes in the shop window. Its recipe lists every cut and twist, and can be printed or sent as a link.

Your loaves and your window are saved in the browser, which can lose its last minute of saves if it's killed. Each challenge has its own Undo, which lasts until you reload or another tab changes that loaf. The ? button lists the keys. While a challenge's tab has the focus, Left and Right change the challenge.

## The rules that it keeps

The heel is the end of the loaf that's held still, and the tip is the other end. The tail is the piece beyond the last cut.

Two things are only tested, and the rules below rest on them:

- **The measuring.** That's where a twist puts the bread, and every distance, angle, turn and climb. It's also whether two things overlap, and whether a loop is knotted or goes around the picture. The proofs show that the right verdict is drawn from these measurements, and not that the measurements are right. Rounding one would panic if it weren't a number, and only tests show that this doesn't happen.
- **The page.** That's which cut a click or a drag picks, what each button and key does, Undo, the browser's storage, and all that's drawn or listed. Tests play it in a browser, and read back its lists, figures and pixels.

| Rule | Proved | Also only tested |
|-|-|-|
| The pieces' center lengths add up to the loaf. | Every length is positive, and they add up to the loaf's, which no tool changes. | |
| Cuts leave room for each other. | They stay in order, leave at least 1 cm of crust between them, and keep out of the last 5 cm of each end. Any cuts that do so are accepted. The crust is exact, with nothing rounded. The room at the ends is worked out from a table of how far each slant reaches. | That the table is right about the ends. |
| Twists use whole notches. | A twist is 0 to 11 whole notches, and each notch counts as 30°. | That the joint really turns so far, and clockwise. |
| Twisting a joint moves only the bread beyond it. | A twist changes no other cut, and every piece on the heel's side stays exactly where it was. | That the bread beyond moves as one, and that the two faces stay flat together. |
| A tool changes only what it's for. | Sliding, slanting or twisting changes just that about the selected cut. Making or removing a cut leaves the others alone, and picking one changes none. | |
| A cut is refused only for lack of room. | A slide goes as far as there's room for. A cut gets the slant that's asked for, if that fits. A new cut is untwisted, and Add a cut finds room if there's any. | Which place Add a cut picks, and which slant the knife does. That a chalk mark asks for the baker's slant. |
| A hint asks only for a missing cut. | A hint names one of the baker's cuts that's missing, if any is. After Do it for me, each cut is the baker's, or one of yours unchanged. | That it makes the cut that it named, and which of yours it removes. That the hints finish each challenge. |
| A loop is closed only when its ends meet in position and direction. | It's closed just when the tip is within 5 mm of the heel and points the same way within 3°, each rounded to a whole number. Only a closed loop is a knot, or goes around the picture. | |
| A finished piece has no collisions. | Nothing is finished if a piece overlaps the picture, the bottle, or any piece that it isn't joined to. The heel and the tip count as joined only in a closed loop. No spiral is finished with crust below the bottle's base. | The order in which collisions are named. |
| A piece is finished just when it meets its goals. | With no collisions, a frame needs exactly four corners, all square, in a closed loop around the picture. A spiral needs 2 turns and a 15 cm climb, and has to stay by the bottle. A knot needs to be closed and knotted, and free play needs a corner. | That each challenge can be finished. |
| Repeating changes none of your cuts. | Your cuts stay as they were, and the same one stays selected. No bread moves on the heel's side of the first new cut. With no cut selected, nothing changes. | |
| Repeat's copies follow the run exactly. | Each copy has its original's length, slant and twist, in order and run after run. Repeat stops only when the next copy doesn't fit, and is allowed just when it would make a cut. | |
| Closing a loop changes none of your cuts. | A way adds one to four twisted cuts beyond your last, and no bread moves on the heel's side of them. Making a way adds exactly those cuts, or does nothing if it was found for another loaf. | |
| A way that's offered closes the loop. | An offer has one to five ways, all for your loaf. Each is closed, has no collisions, and is marked as filling the order just when it does. You're told to mend a collision just when there's one that doesn't involve the tail. | That the search misses no way, so that "won't close this" is true. That the ways differ, have the fewest cuts, and fill the order if any does. Which pieces a collision involves. |
| A recipe is the piece that was made. | A saved loaf or a link reads back as the same challenge and the same cuts. Whoever wrote it, it opens with exactly the cuts that it names, or not at all. | |
| Only finished pieces are in the window. | Saved loaves and links are checked each time that they're read. No loaf gets past that unless its cuts fit, and no piece gets into the window unless it's finished. | |

## Repeating pieces

The run is the piece that ends at the selected cut, and every piece after it but the tail. Repeat cuts the tail into copies of those pieces, in order and run after run, in any challenge. Each copy is as long as its original, and ends in a cut of the same slant and twist, even a twist of 0.

- **It stops at the first copy whose cut doesn't fit,** so the last run may be only part of one. What's left is the new tail. A second Repeat takes the copies as part of its run, and starts from the first piece again.
- **None of your cuts changes,** and no bread moves on the heel's side of the first new cut. The same cut stays selected.
- **It's one step to undo,** and the page says how many cuts it made. They're like any others, so changing one changes no other. Copies that collide are still made, and turn red.
- **Each press counts,** even in a double click or while R is held.
- **If it would make no cut,** the button is disabled and R does nothing, as it does while no cut is selected. The button doesn't explain why.

## Closing a loop

The tail is the piece beyond the last cut, or the whole of an uncut loaf. A way is one to four new cuts in the tail, each twisted 1 to 11 notches, that keep the rules for cuts and leave the loop closed with nothing colliding.

- **Which ways count.** If any way finishes the order, only such ways do, and of those only the ones with the fewest cuts. Ways with the same slants and twists are one way. Five are offered, or all if there are fewer, and the same loaf always gets the same ones in the same order.
- **If there's none,** the page says so. A collision that doesn't involve the tail has to be mended first.
- **Nothing changes until Make these cuts,** which makes the way that's shown as one step to undo. Until then the stage shows the way as see-through bread in place of the tail, with no chalk, and the board marks its cuts.
- **A search or an offer ends** with Cancel or Escape, with any change to the loaf, and on leaving the challenge. One that has ended never shows an answer.

**The wait.** The search runs in a worker, so the page goes on working. In headless Chromium on a four-core machine, ordinary loaves took from 0.3 to 2.5 seconds, and the slowest were knots with long tails. The longest wait measured was 19 seconds, for a knot of 56 cuts, nearly all of them thin slices, that was picked to be slow. No phone has been timed.

## What the brief left open

- **Add a cut** goes to the place that's farthest from any cut or end, of those where a cut fits.
- **A chalk mark** makes its cut with the baker's slant, untwisted. So does a tap on the stage within 2 cm of a mark, while the chalk shows. If that slant doesn't fit, and for every other cut, the knife leans against the cut before as nearly as it can.
- **A copy keeps the rules for cuts,** and is never moved, slanted anew or skipped to make it fit. So if the run begins with a thin piece whose copy would leave under 1 cm of crust beside your last cut, Repeat is disabled, however long the tail is.
- **Of the ways to close a loop,** each is cut where its shortest piece is longest. The first way is the least of a sliver among those that are offered, and each one after it is picked for being unlike those before.
- **While a way is offered,** its see-through bread and the tail that it hides count as air, and the board's chalk marks are hidden too. An offer undoes any zooming in, and scrolls the stage and the board's marks into sight.
- **A reason that there's no way** stays until it's dismissed, by its button or Escape, or until the loaf changes. If the search can't be loaded, as when you're offline, the page says that instead.
- **A press within a number's circle goes to that cut,** on the stage and on the board. Where numbers, notches or chalk marks overlap, it goes to the one that's drawn on top. On the board, a press near several cuts' lines goes to the nearest.
- **A near miss counts only on the air.** Within 12 pixels of a notch or of thin bread, a press on the stage's air goes to that. On the bread, a notch has to be hit on its dot.
- **On the stage, a press goes to whatever is in front,** where no number or notch is drawn. The bottle and the picture hide the bread behind them, and a press on one is like a press on the air.
- **A joint with no number** is picked within 12 pixels of its middle, on the crust of one of its two pieces. A piece that points almost straight at you hides the joint at its far end.
- **A press is a click until it strays** by more than 4 pixels, or 10 for a finger, on the board as on the stage. After that, a cut on the board moves as far as the pointer has from where it was pressed, to the nearest centimeter.
- **On the board, a finger drags a cut only by its number.** A swipe from anywhere else scrolls, and changes nothing. A tap on a cut's line picks it, and a mouse can drag the line too.
- **One finger drags at a time.** A second one that takes hold of a cut ends the first one's drag.
- **Ends meet within 5 mm and 3°,** each rounded to a whole number, since bread gives a little. Cuts are placed in whole centimeters, so a frame that's one step out is open. The baker's own loops measure 0 mm and 0°, and a knot with a 5 mm gap is still finished.
- **The knife comes straight down,** at 15°, 30°, 45° or 60° either way, so every cut can be made on the straight loaf first. A cut leaves at least 1 cm of crust beside the next, and keeps out of the last 5 cm of each end.
- **A link or a saved loaf whose cuts don't fit is refused,** like any other bad one. A fresh loaf takes its place on the bench, and the window doesn't show it.
- **A replaced loaf comes back by Undo alone,** and doesn't outlast a reload. Put it on the bench, an idea and Fresh loaf replace one without asking.
- **A collision doesn't stop a twist.** The pieces turn red, and the piece can't be finished. Only the final shape is judged, and not the path there. The baker's own knot can't be twisted into place, so a recipe says to take the pieces apart and join them one at a time from the heel. The ends of a closed loop may press into each other by their 5 mm.
- **The bottle stands on a solid table** that has no edge. A piece with any crust below the bottle's base collides with it. One that hits the glass too has two collisions, and the bottle is named first. The table is drawn as a sheer cloth with the shadows on it, so bread that's under it shows through and can be dragged. The other three challenges have no table to hit.
- **The heel is held still.** The camera does move, to keep the whole loaf in view. While the chalk shows on the knot or the spiral, it frames the chalk, the prop, the bread up to 20 cm past the last cut and the selected cut's ring of notches, and the rest of the tail may run off the stage.
- **Where chalk lines cross,** the nearer one is drawn solid, and the farther one breaks off on each side of it.
- **A spiral** makes two turns and climbs 15 cm, with all of its center line within 14 cm of the bottle's axis and no higher or lower than the bottle. Its climb is the difference in height between the two points that are farthest around the bottle, one each way.
- **A knot** is a closed loop whose determinant isn't 1. That never accepts a plain ring. A few knots of ten or more crossings are called "only a ring", such as the one that goes three times around a doughnut and five times through it. No loaf is known to tie one.

## The code

It's all in site/src.

| | |
|-|-|
| The rules, with no vars or views | loaf, shape, body, solid, collisions, knot, winding, props, challenge, report, bench, exhibit, code, side |
| Closing a loop | homing finds the cuts that bring the tip home, clearance drops the loops that plainly collide, way judges the rest, and search picks among them |
| The state | workshop (the loaf and Undo), shelf (the window), closing (the search and its offer), scene (the camera and the frame loop), hand and keys (input) |
| The picture | crust and ribbon make flat patches, which paint sorts and lights through camera and brush. paint_props, marks and chalk_line add the rest, swing and tying move it, and aim finds which mark or patch is under a pointer |
| The views | app, stage, offer, board, drawing, tools, inspector, order, cut_list, hints, ideas, portrait, recipe, shop_window, welcome |

It uses Stet's look, icons, tabs, dialogs, toasts, shortcuts, data_table, undo, gestures, space and worker. It leaves two parts that might have fitted. extra/zoomable pans a flat picture, and the stage has to turn a solid one, so that uses extra/gestures. Tooltips are left out because they need a resting pointer or a keyboard, so the words that matter are on the page, where a phone shows them too.
