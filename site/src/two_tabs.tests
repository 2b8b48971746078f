// A tab can be behind the saved game: it may have been frozen, or have had a question open.
import test_tabs { BrowserTab, css, open_blank_tab, open_tab }
import ./player { climb, figures, go_to, knots, light_cottage, open_house, press_ends, solder }

with test_tabs

fn saved(tab: BrowserTab) -> Text? { tab.stored(:local, "cellar-to-attic") }

// Takes some steps in another tab, whose saves `tab` isn't told of.
fn unheard_by(tab: BrowserTab, steps: fn(BrowserTab)) {
  other = open_blank_tab(browser: "other")
  for key in tab.stored_keys(:local) { other.store(:local, key, tab.stored(:local, key)) }
  other.visit("/")
  steps(other)
  tab.store(:local, "cellar-to-attic", saved(other), is_heard: false)
}

test "playing a lit house again doesn't wipe the job that another tab has gone on to" {
  tab = open_house("cottage")
  light_cottage(tab)
  unheard_by(tab, other => {
    go_to(other, "Inn")
    solder(other, ["1 2"])
    climb(other)
  })

  tab.click("Play again")
  expect tab.is_visible("The Inn") and figures(tab) == ["1", "2", "0/15"]
  expect knots(tab, "cellar") == ["Snip 1 and 2"]
}

test "a climb in one house isn't charged to another, and the next one counts" {
  tab = open_house("cottage")
  unheard_by(tab, other => go_to(other, "Inn"))
  climb(tab)
  expect tab.is_visible("The Inn") and figures(tab) == ["0", "2", "0/15"]
  expect tab.has_text(css("body"), "That wasn't done, since another tab has changed the game.")
  climb(tab)
  expect figures(tab) == ["1", "2", "0/15"]
}

test "ends that were picked in the cellar aren't soldered in the attic" {
  tab = open_house("cottage")
  unheard_by(tab, other => climb(other))
  solder(tab, ["1 2"])
  expect tab.is_visible("Climb down") and tab.count(css(".knot")) == 0
}

test "the buzzer isn't clipped to an end of a house that the player has left" {
  tab = open_house("inn")
  tab.click("Buzzer")
  unheard_by(tab, other => go_to(other, "Cottage"))
  press_ends(tab, each("2", "15"))
  expect tab.is_visible("The Cottage") and tab.count(css(".clipped")) == 0
}

test "a question about one job can't wipe the next in the same house" {
  (question, answer) = each(("Start over", "Rewire"), ("Watch the electrician", "Watch"))
  tab = open_house("cottage")
  tab.click(question)
  other = open_tab("/")
  other.click("Start over")
  other.click("Rewire")
  climb(other)

  tab.click(answer)
  expect figures(other) == ["1", "2", "0/6"] and tab.is_visible("Climb down")
}
