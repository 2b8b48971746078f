// For as long as saving fails, the player is told so.
import json
import random
import test_tabs { BrowserTab, css, open_tab, role }
import ./player {
  climb, figures, go_to, knots, light_cottage, make_second_trip, open_house, press_ends, saved_text,
  solder, start_over, start_watching,
}
import ./rules/progress { Progress }

with test_tabs

const warning = "Your progress isn't being saved."
const in_verdict = "This result isn't saved."

fn is_warning(tab: BrowserTab) -> Bool { tab.texts(role(:alert)).has(warning) }

fn expect_clear_warning(tab: BrowserTab) {
  expect is_warning(tab) and not tab.is_visible("Dismiss")
  strip = tab.bounding_box(css("[role=alert]", text: warning))
  expect 0.0 <= strip.y and strip.y + strip.height <= 800.0
  expect not tab.bounding_boxes(css("button, input")).any(control => control.overlaps(strip))
}

test "with storage full, a phone warns from the first solder to the verdict, until a save works" {
  set_time_limit(120s)
  tab = open_house(:cottage)
  tab.resize(390, 800)
  tab.set_storage_full(true)
  solder(tab, ["2 3"])
  expect_clear_warning(tab)
  solder(tab, ["4 5 6"])
  climb(tab)
  press_ends(tab, "A B C D E F")
  expect_clear_warning(tab)
  make_second_trip(tab)
  tab.click("Snip all")
  press_ends(tab, "1 2 3 4 5 6")
  expect_clear_warning(tab)
  light_cottage(tab)
  expect_clear_warning(tab)
  expect tab.is_visible("Lit in 2 climbs!") and tab.has_text(css(".verdict"), in_verdict)

  tab.set_storage_full(false)
  go_to(tab, "Townhouse")
  expect not is_warning(tab)
  go_to(tab, "Cottage")
  expect tab.is_visible("Lit in 2 climbs!") and not tab.has_text(css(".verdict"), "saved")
  tab.reload()
  expect tab.count(css(".bulbs .lit")) == 3 and tab.count(css(".street .seal")) == 1
  tab.set_storage_full(true)
  go_to(tab, "Inn")
  expect_clear_warning(tab)
}

// Whether a reload would bring back the house, the job and the bulbs that the page shows.
fn is_stored(tab: BrowserTab) -> Bool {
  stored = json.try_decode<Progress>(saved_text(tab) else "") else return false
  job = stored.job()
  tab.is_visible("The {stored.house.title}")
    and [figures(tab)[0], figures(tab)[2]]
      == ["{job.climbs()}", "{job.tags.pairs.size}/{job.wires()}"]
    and tab.count(css(".knot"))
      == job.joints(:cellar).bundles.size + job.joints(:attic).bundles.size
    and tab.count(css(".bulbs .lit")) == stored.bests.values().sum(score => score.bulbs())
}

type Step = tag | undo | climb | visit | stay | start_over | watch | mute | reload

// Returns whether the step was one that's saved.
fn take_step(tab: BrowserTab, step: Step) -> Bool {
  match step {
    :tag => {
      tab.click("Tags")
      press_ends(tab, "1 A")
    }
    :undo => {
      if tab.is_disabled("Undo") { return false }
      tab.click("Undo")
    }
    :climb => {
      tab.click("Iron")
      climb(tab)
    }
    :visit => go_to(tab, if tab.is_visible("The Inn") { "Cottage" } else { "Inn" })
    :stay => tab.click(css("[role=tab][aria-selected=true]"))
    :start_over => start_over(tab)
    :watch => {
      start_watching(tab)
      while_watching = is_warning(tab)
      tab.click("Done")
      expect while_watching == is_warning(tab)
    }
    :mute => {
      tab.click("Turn sound on")
      tab.click("Turn sound off")
    }
    :reload => tab.reload()
  }

  step is not (:stay | :mute | :reload)
}

test "whatever is done as storage fills and empties, the page warns just while saving fails" {
  set_time_limit(120s)
  var rng = random.new(each(0..4))
  tab = open_house(:cottage)
  var steps = Step.all[..] + Step.all, has_failed = false
  rng.shuffle(edit steps)
  for step in steps {
    is_full = rng.below(2) == 0
    tab.set_storage_full(is_full)
    if take_step(tab, step) { has_failed = is_full } else if step == :reload { has_failed = false }
    if tab.is_visible("Dismiss") { tab.click("Dismiss") }
    expect is_warning(tab) or is_stored(tab)
    expect is_warning(tab) == has_failed
  }
}

test "a tab that can't save over another's newer game goes on warning, and the other doesn't" {
  tab = open_house(:cottage)
  other = open_tab("/")
  tab.set_storage_full(true)
  solder(tab, ["2 3"])
  tab.set_storage_full(false)
  climb(other)
  light_cottage(tab)
  expect is_warning(tab) and tab.has_text(css(".verdict"), in_verdict)
  expect is_stored(other) and not is_warning(other)
}

test "a first visit warns too, when nothing was ever saved" {
  tab = open_tab("/")
  tab.set_storage_full(true)
  for ends in ["1 2", "3 4"] {
    solder(tab, [ends])
    expect is_warning(tab)
  }
}

test "a refused move saves nothing, so the warning stays though there's room again" {
  tab = open_house(:inn)
  tab.set_storage_full(true)
  solder(tab, ["1 2"])
  tab.set_storage_full(false)
  solder(tab, ["3 4 5"])
  expect tab.is_visible("This iron can only join two ends.") and is_warning(tab)
}

test "play goes on when nothing can be saved, though the saved job is then another" {
  tab = open_house(:cottage)
  tab.set_storage_full(true)
  climb(tab)
  light_cottage(tab)
  expect tab.is_visible("Lit in 1 climb!")
  expect tab.has_text(css("body"), warning)
}

test "an undo that can't be saved is made, and the page says that it isn't saved" {
  tab = open_house(:cottage)
  solder(tab, ["1 2"])
  tab.set_storage_full(true)
  tab.click("Undo")
  expect knots(tab, "cellar").is_empty()
  expect tab.has_text(css("body"), warning)
}
