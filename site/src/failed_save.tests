// For as long as saving fails, the player is told so.
import test_tabs { BrowserTab, css, role }
import ./player { climb, go_to, light_cottage, open_house, press_ends, solder }

with test_tabs

const warning = "Your progress isn't being saved."
const in_verdict = "This result isn't saved."

fn is_warning(tab: BrowserTab) -> Bool { tab.texts(role(:alert)).has(warning) }

fn expect_clear_warning(tab: BrowserTab) {
  expect is_warning(tab) and not tab.is_visible("Dismiss")
  strip = tab.bounding_box(css("[role=alert]", text: warning))
  expect 0.0 <= strip.y and strip.y + strip.height <= 800.0
  expect not tab.bounding_boxes(css("button, input")).any(control => control.overlaps(strip))
}

test "with storage full, a phone warns from the first solder to the verdict, until a save works" {
  set_time_limit(120s)
  tab = open_house("cottage")
  tab.resize(390, 800)
  tab.set_storage_full(true)
  solder(tab, ["2 3"])
  expect_clear_warning(tab)
  solder(tab, ["4 5 6"])
  climb(tab)
  press_ends(tab, "A B C D E F")
  expect_clear_warning(tab)
  tab.click("Iron")
  solder(tab, ["A B E", "C D"])
  climb(tab)
  tab.click("Snip all")
  press_ends(tab, "1 2 3 4 5 6")
  expect_clear_warning(tab)
  light_cottage(tab)
  expect_clear_warning(tab)
  expect tab.is_visible("Lit in 2 climbs!") and tab.has_text(css(".verdict"), in_verdict)

  tab.set_storage_full(false)
  go_to(tab, "Townhouse")
  expect not is_warning(tab)
  go_to(tab, "Cottage")
  expect tab.is_visible("Lit in 2 climbs!") and not tab.has_text(css(".verdict"), "saved")
  tab.reload()
  expect tab.count(css(".bulbs .lit")) == 3 and tab.count(css(".street .seal")) == 1
  tab.set_storage_full(true)
  go_to(tab, "Inn")
  expect_clear_warning(tab)
}
