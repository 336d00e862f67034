// Playing from the keyboard. Enter is heard only by the canvas, so that it never cuts a word when
// it was meant to press a button.
import widgets/shortcuts { Command, Listener }
import ./game
import ./hand

pub type Action = roll_up | roll_down | undo | next_route | erase | clear

pub const commands: List<Command<Action>> = [
  Command { id: Action.roll_up, label: "Roll up", keys: "up" },
  Command { id: Action.roll_down, label: "Roll down", keys: "down" },
  Command { id: Action.undo, label: "Undo a stroke", keys: "mod+z" },
  Command { id: Action.next_route, label: "Spell the word with other tufts", keys: "right" },
  Command { id: Action.erase, label: "Take back a letter", keys: "backspace" },
  Command { id: Action.clear, label: "Clear the word", keys: "escape" },
]

var listener = Listener()

pub fn press(event: KeyEvent) {
  if game.is_spread { return }
  if is_letter(event) {
    event.prevent_default()
    Window.focus("sheep")
    return hand.spell(game.word + event.key.lower_ascii(), game.shearing)
  }

  // A held key rolls or undoes just once, or it would use up all the sheep's patience in a moment.
  match @listener.press(event, commands) {
    some(:roll_up) if not event.repeat => game.roll(:up)
    some(:roll_down) if not event.repeat => game.roll(:down)
    some(:undo) if not event.repeat => game.undo()
    some(:next_route) => hand.pick_next_route(game.shearing)
    some(:erase) => hand.spell(game.word.first_bytes(max(game.word.size - 1, 0)), game.shearing)
    some(:clear) => hand.clear()
    else => return
  }
}

fn is_letter(event: KeyEvent) -> Bool {
  not (event.ctrl or event.meta or event.alt) and event.key.bytes is ['a'..='z' | 'A'..='Z']
}
