import test_tabs
import ./playing { goals_met, open_workshop, readings, sum }

with test_tabs

test "each idea is a finished piece, and Undo brings back the loaf that it replaced" {
  tab = open_workshop()
  tab.click("Free play")
  tab.click("Add a cut")
  for (title, corners) in [("Heart", 8), ("Pinwheel", 12), ("Corkscrew", 10)] {
    tab.click(title)
    expect readings(tab) == ["{corners} corners"] and goals_met(tab).size == 2
    tab.click("Undo")
    expect sum(tab) == "75 + 75 = 150 cm"
  }
}
