// Playing by keyboard.
import widgets/shortcuts { Command }
import ./game
import ./rules/glacier { Glacier }

pub type Order = count | flag_blue | flag_red | cross_blue | cross_red | undo | ask_guide

pub const commands: List<Command<Order>> = [
  Command { id: :count, label: "Count stones here", keys: "c" },
  Command { id: :flag_blue, label: "Plant or take back a blue flag", keys: "b" },
  Command { id: :flag_red, label: "Plant or take back a red flag", keys: "r" },
  Command { id: :cross_blue, label: "Cross off blue, or rub it out", keys: "shift+b" },
  Command { id: :cross_red, label: "Cross off red, or rub it out", keys: "shift+r" },
  Command { id: :undo, label: "Undo a press of Flag or Cross off", keys: "mod+z" },
  Command { id: :ask_guide, label: "Ask the guide", keys: "g" },
]

var listener = shortcuts.Listener()

pub fn hear_shortcut(key: KeyEvent) {
  if key.repeat or game.trip.is_over { return }
  order = @listener.press(key, commands) else return
  match order {
    :count => game.count_here()
    :flag_blue => game.toggle_flag(:blue)
    :flag_red => game.toggle_flag(:red)
    :cross_blue => game.toggle_crosses(:blue)
    :cross_red => game.toggle_crosses(:red)
    :undo => game.undo()
    :ask_guide => game.ask_guide()
  }

  // The guide and Undo each select a place, and on the map the focus keeps up with the selection.
  if not Window.find(".marker:focus", "id").is_empty() { Window.focus("place-{game.selected}") }
}

// On a marker, the arrows walk the ice. They're kept from the map's frame, which would pan.
pub fn hear_arrow(key: KeyEvent) {
  if not key.key.starts_with("Arrow") or key.alt or key.meta { return }
  key.prevent_default()
  key.stop_propagation()
  next = neighbor(game.land.glacier, game.selected, key.key) else return
  game.select(next)
  Window.focus("place-{next}")
}

// Left and right go up a branch, or from a valley to the one beside it. Up takes the larger branch.
fn neighbor(ice: Glacier, reach: Int, key: Str) -> Int? {
  match (key, ice.reaches[reach].junction) {
    ("ArrowDown", _) => ice.below(reach)
    ("ArrowLeft", some(it)) => it.left
    ("ArrowRight", some(it)) => it.right
    ("ArrowUp", some(it)) => if ice.total(it.left) >= ice.total(it.right) {
      it.left
    } else {
      it.right
    }
    ("ArrowLeft", none) if ice.is_valley(reach - 1) => reach - 1
    ("ArrowRight", none) if ice.is_valley(reach + 1) => reach + 1
    else => none
  }
}
