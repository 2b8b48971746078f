// The things that a player does, for the page tests to share.
import test_tabs { BrowserTab, css, open_blank_tab }

// Opens a house with its first wiring, so that a test can know the answer.
pub fn open_house(house: Str) -> BrowserTab {
  tab = open_blank_tab()
  tab.store(:local, "cellar-to-attic", "\{\"first_seed\":0,\"house\":\"{house}\"}")
  tab.visit("/")
  tab
}

pub fn go_to(tab: BrowserTab, title: Str) { tab.click(css("[role=tab]", text: title)) }

// Returns the climbs, the target and how many wires are tagged.
pub fn figures(tab: BrowserTab) -> List<Text> { tab.texts(css(".job-card dd")) }
