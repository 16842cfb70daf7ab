// What the keys do.
import widgets/shortcuts { Command }
import ./game
import ./rules/grid { Direction }
import ./scout
import ./sheets { Sheet }

pub type Order = step(Direction) | undo | redo | restart | hint | open(Sheet)

pub const main_keys: List<Command<Order>> = [
  Command { id: Order.step(:north), label: "Step north", keys: "up" },
  Command { id: Order.step(:west), label: "Step west", keys: "left" },
  Command { id: Order.step(:south), label: "Step south", keys: "down" },
  Command { id: Order.step(:east), label: "Step east", keys: "right" },
  Command { id: Order.undo, label: "Undo", keys: "z" },
  Command { id: Order.redo, label: "Redo", keys: "y" },
  Command { id: Order.restart, label: "Restart", keys: "r" },
  Command { id: Order.hint, label: "Hint", keys: "h" },
  Command { id: Order.open(:map), label: "Map", keys: "m" },
]

const spare_keys: List<Command<Order>> = [
  Command { id: Order.step(:north), label: "Step north", keys: "w" },
  Command { id: Order.step(:west), label: "Step west", keys: "a" },
  Command { id: Order.step(:south), label: "Step south", keys: "s" },
  Command { id: Order.step(:east), label: "Step east", keys: "d" },
  Command { id: Order.undo, label: "Undo", keys: "mod+z" },
  Command { id: Order.open(:primer), label: "How to play", keys: "?" },
]

var listener = shortcuts.Listener()

pub fn press(event: KeyEvent) {
  order = @listener.press(event, main_keys + spare_keys) else return
  match order {
    // Water is scarce, so a key that's held down takes only one step.
    :step(direction) => if not event.repeat { game.step(direction) }
    :undo => game.undo()
    :redo => game.redo()
    :restart => game.restart()
    :hint => scout.look()
    :open(sheet) => sheets.open(sheet)
  }
}
