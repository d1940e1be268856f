// The page's keyboard shortcuts.
import widgets/shortcuts { Command }

pub type Shortcut = undo | redo | cancel_drag | print

pub const commands: List<Command<Shortcut>> = [
  Command { id: :undo, label: "Undo", keys: "mod+z" },
  Command { id: :redo, label: "Redo", keys: "mod+shift+z" },
  Command { id: :redo, label: "Redo", keys: "mod+y" },
  Command { id: :cancel_drag, label: "Abandon the drag", keys: "escape" },
  Command { id: :print, label: "Print the wraps", keys: "mod+p" },
]

pub fn shortcut_of(key: KeyEvent) -> Shortcut? {
  pressed = try shortcuts.keys_of(key)
  commands.first_where(command => command.keys == pressed)?.id
}
