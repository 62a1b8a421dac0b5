// The keys that let a clerk write a bill without the mouse.
import widgets/shortcuts { Command }
import ../rules/section { Section }

pub type Shortcut = add(Section) | undo | redo

pub const commands: List<Command<Shortcut>> = [
  Command { id: :add(:ornaments), label: "Ornament", keys: "o" },
  Command { id: :add(:old_gold), label: "Old gold", keys: "g" },
  Command { id: :add(:conversions), label: "Convert", keys: "c" },
  Command { id: :add(:payments), label: "Payment", keys: "p" },
  Command { id: :undo, label: "Undo", keys: "mod+z" },
  Command { id: :redo, label: "Redo", keys: "mod+shift+z" },
]

pub view KeyHints() {
  <ul aria-label="Keyboard shortcuts">
    for command in commands key command.label {
      if command.id is not :add(_) { continue }
      <li><shortcuts.KeyCaps keys={command.keys}/>" {command.label}"</li>
    }
  </ul>
}
