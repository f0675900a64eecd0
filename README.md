# Tie a Baguette in Knots

A baker wants a window display, and has only straight loaves. Slice one on the slant and twist the pieces against each other until it frames a picture, climbs a bottle and, last, ties itself in a closed knot. There's a spare loaf for free play.

It's a web page that draws on a 2D canvas, written in Stet. Stet's pages are experimental, and this one has only been tried in Chromium.

    stet run --watch    # serves it at http://127.0.0.1:8080
    stet test           # needs Node 22.15 or later, and Chromium
    stet prove
    stet release        # writes the site to site/dist

## How to play

- **Cut** by clicking the bread, on the stage or on the cutting board. Drag a cut's number along the board to move it.
- **Twist** by dragging the piece after a cut, or with the dial. Six notches is half a turn, which bends the loaf by twice the slant. Any other twist takes it out of its plane.
- **Look around** by dragging the air, and zoom with the wheel or a pinch.
- **If you're stuck,** the chalk line shows the baker's own shape, and Hint spells out the next cut. Any loaf that meets the goals counts.
- **A finished piece** goes in the shop window. Its recipe lists every cut and twist, and can be printed or sent as a link.

Your loaves and your window are saved in the browser. Undo lasts until you change challenge or reload. The ? button lists the keys.

## The rules that it keeps

| Rule | Proved | Only tested |
|-|-|-|
| The pieces' center lengths add up to the loaf. | The listed lengths are all positive and add up to the loaf's length, which no tool changes. Cuts stay in order, and keep clear of each other and of the narrow ends. | That the pieces are placed and drawn at those lengths, and the table of how far each slant reaches. |
| Twists use whole notches. | A twist is a whole number from 0 to 11, by its type. A saved loaf or a link is checked as it's read. | That a notch is 30° clockwise. The drawing swings between notches, but the goals only ever see whole ones. |
| Twisting a joint moves only the bread beyond it. | Setting a twist changes no other cut, and leaves every piece on the heel's side exactly where it was. | That the bread beyond moves as one, and that the two faces stay flat together. |
| A loop is closed only when its ends meet in position and direction. | It's closed just when the measured gap is at most 5 mm and the measured kink at most 3°. No frame or knot is finished unless it's closed. | Measuring the gap and the kink. |
| A finished piece has no collisions. | Nothing is finished, or called a knot, while a collision has been found. Each piece in the window is checked against its goals whenever it's read. | Finding the collisions, which is compared with a slow model. Telling a knot from a ring. Counting corners and turns. That each challenge can be finished. |

Everything on the page itself is only tested, by tests that play it in a browser and read back its lists, figures and pixels.

## What the brief left open

- **Ends meet within 5 mm and 3°,** each rounded to a whole number, since bread gives a little. Cuts are placed in whole centimeters, so a frame that's one step out is open. The baker's own loops measure 0 mm and 0°.
- **The knife comes straight down,** at 15°, 30°, 45° or 60° either way, so every cut can be made on the straight loaf first. A cut leaves at least 1 cm beside the next, and keeps out of the last 5 cm of each end.
- **A collision doesn't stop a twist.** The pieces turn red, and the piece can't be finished. Only the final shape is checked, and not the path there. The table isn't an obstacle.
- **The heel is held still.** The camera does move, to keep the whole loaf in view.
- **A spiral** makes two turns and climbs 15 cm, with all of its center line within 14 cm of the bottle's axis and no higher or lower than the bottle.
- **A knot** is a closed loop whose determinant isn't 1. That never accepts a plain ring. It would miss a few knots of ten or more crossings.

## The code

It's all in site/src.

| | |
|-|-|
| The rules, with no vars or views | loaf, shape, body, solid, collisions, knot, winding, props, challenge, report, bench, exhibit, code |
| The state | workshop (the loaf and Undo), shelf (the window), scene (the camera and the frame loop), hand and keys (input) |
| The picture | crust and ribbon make flat patches, which paint sorts and lights through camera and brush. paint_props and marks add the rest, swing and tying move it, and aim finds what's under a pointer |
| The views | app, stage, board, drawing, tools, inspector, order, cut_list, hints, ideas, portrait, recipe, shop_window, welcome |

It uses Stet's look, icons, tabs, dialogs, toasts, shortcuts, data_table, undo, gestures and space. It leaves two parts that might have fitted. extra/zoomable pans a flat picture, and the stage has to turn a solid one, so that uses extra/gestures. Tooltips are left out because they need a resting pointer or a keyboard, so the words that matter are on the page, where a phone shows them too.
