// The keyboard's shortcuts, which work just when their buttons would.
import widgets/shortcuts { Command }
import ./bench { Tool }

pub type Shortcut = take_up(Tool) | solder | snip | let_go | climb | undo

pub const commands: List<Command<Shortcut>> = [
  Command { id: :take_up(:iron), label: "Iron", keys: "i" },
  Command { id: :take_up(:buzzer), label: "Buzzer", keys: "b" },
  Command { id: :take_up(:tags), label: "Tags", keys: "t" },
  Command { id: :solder, label: "Solder", keys: "s" },
  Command { id: :snip, label: "Snip", keys: "x" },
  Command { id: :let_go, label: "Let go", keys: "escape" },
  Command { id: :climb, label: "Climb", keys: "c" },
  Command { id: :undo, label: "Undo", keys: "u" },
  Command { id: :undo, label: "Undo", keys: "mod+z" },
]

var listener = shortcuts.Listener()

pub fn press(event: KeyEvent) {
  if event.repeat or not bench.is_at_work { return }
  shortcut = @listener.press(event, commands) else return
  match shortcut {
    :take_up(tool) => bench.take_up(tool)
    :solder => bench.solder()
    :snip => if bench.tool != :tags { bench.snip() }
    :let_go => bench.let_go()
    :climb => if bench.tool != :tags and bench.picked.is_empty() { bench.climb() }
    :undo => bench.undo()
  }
}
