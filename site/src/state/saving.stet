// The progress in the browser's storage, which all tabs share, and what can go wrong with it.
import storage
import widgets/toasts
import ../rules/houses { Seed, wirings_per_house }
import ../rules/progress { Outdated, Progress }
import ./unreadable

var first_seed: Seed = Random.below(wirings_per_house)

// The slot's own notice can be dismissed, so the page draws `is_unsaved` in its place.
live slot = storage.slot("cellar-to-attic", Progress(@first_seed), shows_notice: false)
pub live current = @slot.value
pub live is_unsaved = @slot.has_failed

// A tab that has read the game keeps it if the save is spoiled later, and so has nothing to report.
live is_unreadable = @slot.is_unreadable and @slot.found is none

task report_unreadable {
  run while @is_unreadable

  unreadable.show_notice()
}

// Changes the newest progress, and saves it. If another tab has changed the job first, this only
// catches up with that, and returns false.
pub fn change<E>(make_change: pure fn(edit Progress) fails E | Outdated) -> ignorable Bool fails E {
  look_before_saving()
  @slot.change(make_change) catch Outdated(_) {
    @slot.read_again()
    toasts.show(
      "That wasn't done, since another tab has changed the game. This is how it stands now."
    )
    return false
  }

  true
}

// A tab that was frozen may not have heard of the text that it's about to save over.
fn look_before_saving() {
  if @is_unreadable or @slot.found is not none { return }
  @slot.read_again()
  if @is_unreadable { unreadable.show_notice() }
}
