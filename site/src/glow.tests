// Only an end that answered looks as if it buzzed. A page test can't ask what color an end came
// out, so these read the classes from the page, and their looks from the style sheet.
import test_tabs { BrowserTab, css, wait }
import ./player { climb, open_house, press_ends, readout, solder }

with test_tabs

const sheet: [u8] = embed "views/floor.css"

// Returns the ends that any rule paints with this color.
fn ends_in(tab: BrowserTab, color: Str) -> Text {
  rules = sheet.utf8_lossy().split('}').list().filter(rule => rule.contains("var(--{color})"))
  selectors = rules.map(rule => "{rule.cut('{').0.lines().last() else panic("it has a selector")}")
  tab.texts(css(selectors.join(","))).join(" ")
}

test "the clipped end doesn't glow, whether or not anything answers" {
  tab = open_house("cottage")
  solder(tab, ["2 3"])
  climb(tab)
  press_ends(tab, "E")
  wait(1s)
  expect readout(tab).starts_with("Silence")
  expect ends_in(tab, "buzz") == "" and ends_in(tab, "clip") == "E"
  press_ends(tab, "B")
  wait(1s)
  expect ends_in(tab, "buzz") == "C" and ends_in(tab, "clip") == "B"
}
