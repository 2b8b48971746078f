// Only an end that answered looks as if it buzzed. A page test can't ask what color an end came
// out, so these read the classes from the page, and their looks from the style sheet.
import test_tabs { BrowserTab, css, wait }
import ./player { climb, open_house, press_ends, readout, solder, start_watching }

with test_tabs

const sheet: [u8] = embed "views/floor.css"

// Returns the ends that any rule paints with this color.
fn ends_in(tab: BrowserTab, color: Str) -> Text {
  rules = sheet.utf8_lossy().split('}').list().filter(rule => rule.contains("var(--{color})"))
  selectors = rules.map(rule => "{rule.cut('{').0.lines().last() else panic("it has a selector")}")
  tab.texts(css(selectors.filter(selector => not selector.contains("::")).join(","))).join(" ")
}

test "the clipped end doesn't glow, whether or not anything answers" {
  tab = open_house(:cottage)
  solder(tab, ["2 3"])
  climb(tab)
  press_ends(tab, "E")
  wait(1s)
  expect readout(tab).starts_with("Silence")
  expect ends_in(tab, "buzz") == "" and ends_in(tab, "clip") == "E"
  press_ends(tab, "B")
  wait(1s)
  expect ends_in(tab, "buzz") == "C" and ends_in(tab, "clip") == "B"
}

// In the mill, 1, 2 and 4 are I, J and N. The wire from 3 to L is broken.
test "wherever the clip is, just the other ends that it's connected to glow" {
  tab = open_house(:mill)
  solder(tab, ["1 2 3 4"])
  climb(tab)
  connected = ["I", "J", "N"]
  for clip in "A B C D E F G H I J K L M N O".split(' ') {
    answers = connected.filter(end => connected.has(clip) and end != clip).join(" ")
    press_ends(tab, clip)
    wait(250ms)
    expect answers.starts_with(ends_in(tab, "buzz"))
    wait(1s)
    expect ends_in(tab, "buzz") == answers and ends_in(tab, "clip") == clip
  }
}

test "the electrician's clip doesn't glow either" {
  tab = open_house(:cottage)
  start_watching(tab)
  for _ in 0..4 { tab.click("Next move") }
  wait(1s)
  expect ends_in(tab, "buzz") == "D F" and ends_in(tab, "clip") == "A"
}
