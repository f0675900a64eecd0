import random
import test_tabs { BrowserTab, css, wait }
import ./camera { best_side }
import ./challenge { Challenge }
import ./code
import ./helpers { bench_of, tied_knot }
import ./loaf { Cut, Loaf }
import ./looking { Bread, canvas, stage_camera }
import ./paint
import ./shape { Shape }
import ./playing {
  as_stored, cut_on_board, listed, numbers_y, open_draft, open_without_chalk, open_workshop, picked,
  ruler, saved, stored_drafts, stroke, sum,
}

with test_tabs

// The knot's straight loaf lies across the middle of the canvas, with 8 cm to spare at each end.
fn x_of(tab: BrowserTab, along: F64) -> F64 {
  tab.bounding_box(css(canvas)).width * (along + 8.0) / 196.0
}

fn middle(tab: BrowserTab) -> F64 { tab.bounding_box(css(canvas)).height / 2.0 }

fn click_at(tab: BrowserTab, x: F64, y: F64) {
  tab.point_at(css(canvas), x, y)
  tab.pointer_down()
  tab.pointer_up()
}

fn cut_at_60() -> BrowserTab {
  tab = open_without_chalk()
  tab.click("Closed knot")
  wait(1s)
  click_at(tab, x_of(tab, 60.0), middle(tab))
  tab
}

// Half a turn at a cut that leans right sends the loaf down the canvas.
fn pull_down(tab: BrowserTab) {
  tab.point_at(css(canvas), x_of(tab, 120.0), middle(tab))
  tab.pointer_down()
  tab.point_at(css(canvas), x_of(tab, 100.0), middle(tab) + 100.0)
  tab.point_at(css(canvas), x_of(tab, 60.0), middle(tab) + 70.0)
}

const untwisted = "1, 60 cm, 60 cm, 45° right, 0 notches"

test "a tap on the bread cuts it there, and a tap on the air puts the cut down" {
  tab = cut_at_60()
  expect sum(tab) == "60 + 120 = 180 cm" and tab.is_visible("at 60 cm")
  click_at(tab, 30.0, 30.0)
  expect not tab.is_visible("at 60 cm")
  click_at(tab, x_of(tab, 60.0), middle(tab))
  expect sum(tab) == "60 + 120 = 180 cm" and tab.is_visible("at 60 cm")
}

test "a tap beside a chalk corner cuts at the corner, but only while the chalk shows" {
  tab = open_without_chalk()
  tab.click("Closed knot")
  wait(1s)
  click_at(tab, x_of(tab, 100.0), middle(tab))
  tab.click("Chalk guide")
  tap_bread(tab, :knot, 113, last_cut: 100)
  expect sum(tab) == "100 + 11 + 69 = 180 cm"
}

// Taps a loaf that has no twists, on the stage, and leaves no cut selected.
fn tap_bread(tab: BrowserTab, challenge: Challenge, along: Int, last_cut: Int = 0) {
  tab.press("escape")
  wait(2s)
  has_chalk = tab.is_checked("Chalk guide")
  is_close_up = has_chalk and challenge != :frame
  length = if is_close_up { min(last_cut + 20, challenge.length) } else { challenge.length }
  straight = Shape(Loaf(length), challenge.start())
  chalk = Shape(challenge.bakers_loaf(), challenge.start()).center_line()
  in_view = paint.extent(straight, challenge.prop) + if has_chalk { chalk } else { [] }
  spot = stage_camera(tab, in_view, best_side(challenge)).spot(straight.center(0, F64(along)))
  click_at(tab, spot.x, spot.y)
  tab.press("escape")
}

test "each chalk mark makes the baker's cut, untwisted, in any order and by a press or a tap" {
  set_time_limit(120s)
  (challenge, is_tapped) = (each(Challenge.frame, :spiral, :knot), each(false, true))
  var rng = random.new(3), marks = challenge.recipe(), made = Loaf(challenge.length)

  // A cut between the last two marks brings all of them onto the stage.
  _ = made.add(Cut {
    at: (marks[marks.size - 2].at + marks[marks.size - 1].at) / 2,
    slant: :right15,
  })

  tab = open_draft(code.write(challenge, made))
  rng.shuffle(edit marks)
  for mark in marks {
    if is_tapped {
      tap_bread(
        tab,
        challenge,
        mark.at + rng.below(5) - 2,
        last_cut: made.piece_start(made.cuts.size),
      )
    } else {
      tab.click("Cut at {mark.at} cm")
    }

    _ = made.add(Cut { ..mark, twist: 0 })
    expect stored_drafts(tab) == as_stored([code.write(challenge, made)])
  }
}

// The baker's cut at 14 cm leans left.
test "the knife picks the slant of every cut that isn't a chalk mark's" {
  set_time_limit(120s)
  tab = open_workshop()
  tab.click("Bottle spiral")
  wait(2s)
  cut_on_board(tab, 14, 130)
  expect listed(tab)[0] == "1, 14 cm, 14 cm, 45° right, 0 notches"
  tab.click("Fresh loaf")
  tap_bread(tab, :spiral, 17)
  expect listed(tab)[0] == "1, 17 cm, 17 cm, 45° right, 0 notches"
  for label in ["Fresh loaf", "Chalk guide"] { tab.click(label) }

  wait(2s)
  tap_bread(tab, :spiral, 14)
  expect listed(tab)[0] == "1, 14 cm, 14 cm, 45° right, 0 notches"
}

// The ring is 96 pixels out. Half a turn heads 47° out of level, as this loaf is held and seen.
test "a tap on a dot of the ring twists to that notch" {
  tab = cut_at_60()
  click_at(tab, x_of(tab, 60.0), middle(tab) + 96.0 * 47.0.to_radians().sin())
  expect listed(tab) == ["1, 60 cm, 60 cm, 45° right, 6 notches", "2, 120 cm, the tip"]
}

test "dragging a piece twists the joint before it, as one step to undo" {
  tab = cut_at_60()
  pull_down(tab)
  tab.pointer_up()
  expect listed(tab) == ["1, 60 cm, 60 cm, 45° right, 6 notches", "2, 120 cm, the tip"]
  tab.click("Undo")
  expect listed(tab)[0] == untwisted
}

test "dragging the heel or the air twists nothing" {
  tab = cut_at_60()
  for y in [middle(tab), 40.0] {
    tab.point_at(css(canvas), x_of(tab, 20.0), y)
    tab.pointer_down()
    tab.point_at(css(canvas), x_of(tab, 40.0), y + 80.0)
    tab.pointer_up()
    expect listed(tab) == [untwisted, "2, 120 cm, the tip"]
  }
}

test "a second finger, or an interruption, takes back a twist" {
  tab = cut_at_60()
  tab.finger_down(css(canvas), x_of(tab, 120.0), middle(tab))
  tab.finger_move(css(canvas), x_of(tab, 60.0), middle(tab) + 70.0)
  expect listed(tab)[0] != untwisted
  if each(true, false) {
    tab.finger_down(css(canvas), 50.0, 50.0, finger: 2)
  } else {
    tab.cancel_touch()
  }

  expect listed(tab)[0] == untwisted
}

// Where a finger can land on a loaf that's cut at 60 cm and 150 cm.
type Hold = first_number | second_number | first_joints_piece | bare_board

fn Hold.place(self, tab: BrowserTab) -> (Text, F64, F64) {
  (along, is_on_board) = match self {
    :first_number => (60.0, true)
    :second_number => (150.0, true)
    :first_joints_piece => (100.0, false)
    :bare_board => (20.0, true)
  }

  if not is_on_board { return (css(canvas), x_of(tab, along), middle(tab)) }
  (css(".board"), ruler(tab, 180).x_of(along), numbers_y)
}

test "a finger never changes a cut that it didn't take hold of" {
  set_time_limit(120s)
  (mine, other) =
    (each(Hold.first_number, :first_joints_piece), each(Hold.second_number, :bare_board))
  tab = cut_at_60()
  cut_on_board(tab, 150, 180)
  tab.press("escape")
  (target, x, y) = mine.place(tab)
  (other_target, other_x, other_y) = other.place(tab)
  tab.finger_down(target, x, y)
  tab.finger_move(target, x - 30.0, y + 30.0)
  tab.finger_down(other_target, other_x, other_y, finger: 2)
  tab.finger_move(target, x - 60.0, y + 90.0)
  expect listed(tab)[1].ends_with("150 cm, 45° left, 0 notches")
  first = listed(tab)[0]
  tab.finger_move(other_target, other_x + 40.0, other_y, finger: 2)
  expect listed(tab)[0] == first
}

fn open_at_rest(text: Str) -> BrowserTab {
  tab = open_draft(text)
  wait(2s)
  tab
}

// Cut 3 is behind this crust, which is on the piece after cut 8.
test "a drag on a finished piece takes hold of the bread in front, and not of a joint behind it" {
  tab = open_at_rest(tied_knot)
  stroke(tab, [(492.0, 258.0), (520.0, 275.0)])
  expect picked(tab) == 8 and bench_of(saved(tab)).loaf.cuts[..7] == Challenge.knot.recipe()[..7]
}

test "a click on a finished piece cuts the bread in front, and picks no joint behind it" {
  (x, y, from, to) = each((492.0, 258.0, 111, 129), (338.0, 390.0, 51, 69))
  tab = open_at_rest(tied_knot)
  stroke(tab, [(x, y)])
  [made] = bench_of(saved(tab)).stray_cuts() else panic("one cut should be made")
  expect from < made.at < to
}

test "a click picks a joint that's in plain sight, or whose number is drawn over what hides it" {
  low_spiral = "spiral_15.-45.7_29.45.6_44.-45.7_58.45.6_73.-45.7_87.45.6_102.-45.7_115.45.4"
  (text, x, y, number) = each((tied_knot, 560.0, 378.0, 8), (low_spiral, 484.0, 403.0, 2))
  tab = open_at_rest(text)
  stroke(tab, [(x, y)])
  expect picked(tab) == number and saved(tab) == text
}

test "a click on the bottle doesn't cut the bread behind it" {
  spiral = "spiral_15.-45.7_29.45.6_44.-45.7_58.45.6_73.-45.7_87.45.6_102.-45.7_116.45.6"
  tab = open_draft(spiral)
  for _ in 0..3 { tab.press("s") }

  wait(2s)
  stroke(tab, [each((450.0, 450.0), (440.0, 338.0))])
  expect saved(tab) == spiral and picked(tab) is none
}

// This loaf goes around its square twice, so 5, 6 and 7 are drawn over 1, 2 and 3.
test "a click on a number picks its own cut, and not the one whose number is under it" {
  set_time_limit(120s)
  tab = open_at_rest("free_20.45.6_40.-45.6_60.45.6_80.-45.6_100.45.6_120.-45.6_140.45.6")
  for (x, y, number) in [(509.0, 214.0, 5), (646.0, 390.0, 6), (409.0, 492.0, 7)] {
    for (right, down) in [(0.0, 0.0), (-3.0, 0.0), (-11.0, 0.0), (-3.0, 8.0), (-3.0, -8.0)] {
      stroke(tab, [(x + right, y + down)])
      expect picked(tab) == number
      tab.press("escape")
    }
  }
}

test "a right click on the bread picks nothing and changes nothing" {
  tab = open_at_rest(tied_knot)
  tab.point_at(css("html"), 492.0, 258.0)
  tab.right_click(css("html"))
  expect picked(tab) is none and saved(tab) == tied_knot and tab.is_disabled("Undo")
}

const style_sheet: Str = embed "../style.css"

// A test can't ask the browser for its cursor, so this looks up the canvas's class in the styles.
fn cursor(tab: BrowserTab) -> Text? {
  class = tab.attribute(css(canvas), "class") else ""
  selector: Text = if class.is_empty() { canvas } else { "{canvas}.{class}" }
  rule = (try style_sheet.cut_text("\n{selector} \{").1).cut('}').0
  (try rule.cut_text("cursor:").1).cut(';').0.trim()
}

test "the mouse is a crosshair over bread, a pointing hand over a joint, and an open hand over air" {
  tab = open_at_rest(tied_knot)
  for (x, y, look) in [
    (492.0, 258.0, "crosshair"), (560.0, 378.0, "pointer"), (100.0, 300.0, "grab"),
  ] {
    tab.point_at(css("html"), x, y)
    expect cursor(tab) == look
  }
}

// Which of a grid of places around the canvas's middle have crust, if they're this many pixels
// apart.
fn crust_on_grid(tab: BrowserTab, spacing: F64) -> List<Bool> {
  wait(2s)
  box = tab.bounding_box(css(canvas))
  List.filled_by(81, i => {
    (right, down) = (F64(i % 9 - 4) * spacing, F64(i / 9 - 4) * spacing)
    Bread.of(tab.color_at(css(canvas), box.width / 2.0 + right, box.height / 2.0 + down)) == :solid
  })
}

fn differences(these: [Bool], those: [Bool]) -> Int {
  List.filled_by(these.size, i => these[i] != those[i]).count(differs => differs)
}

test "two fingers that spread twice as far apart draw the loaf twice as large, and change nothing" {
  set_time_limit(120s)
  tab = open_draft(tied_knot, is_phone: true)
  before = crust_on_grid(tab, 20.0)
  expect differences(before, crust_on_grid(tab, 40.0)) > 20
  tab.finger_down(css("html"), 170.0, 290.0)
  tab.finger_down(css("html"), 220.0, 290.0, finger: 2)
  tab.finger_move(css("html"), 145.0, 290.0)
  tab.finger_move(css("html"), 245.0, 290.0, finger: 2)
  for finger in [1, 2] { tab.finger_up(finger: finger) }

  // A place on the very edge of the crust may fall on either side of it.
  expect differences(before, crust_on_grid(tab, 40.0)) <= 3
  expect picked(tab) is none and saved(tab) == tied_knot and tab.is_disabled("Undo")
}
