// The keyboard shortcuts.
import widgets/shortcuts { Command }
import ./clock { Direction }

pub type Action = run(Direction) | hop | guide | notes | help

pub const commands: List<Command<Action>> = [
  Command { id: Action.run(:backward), label: "Rewind, or pause", keys: "left" },
  Command { id: Action.run(:forward), label: "Go forward, or pause", keys: "right" },
  Command { id: Action.hop, label: "Choose a hop, then press Enter", keys: "h" },
  Command { id: Action.guide, label: "Show or hide the way", keys: "w" },
  Command { id: Action.notes, label: "Open the field notes", keys: "n" },
  Command { id: Action.help, label: "Open this help", keys: "?" },
]
