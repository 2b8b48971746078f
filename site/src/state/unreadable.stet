// The notice that the saved game couldn't be read. Each tab has its own, which outlasts the bad
// text, so that no save by another tab takes it away before it's seen.

pub var shows_notice = false

pub fn show_notice() { @shows_notice = true }

pub fn dismiss_notice() { @shows_notice = false }
