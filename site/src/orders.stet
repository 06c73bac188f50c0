// What the viewer can ask for by a key or a button. The shortcuts and the toolbar both read this.
import widgets/shortcuts { Command }
import ./hand { Tool }

pub type Order = choose(Tool) | rain | zoom

pub const commands = [
  Command { id: Order.choose(:stir), label: "Stir", keys: "1" },
  Command { id: Order.choose(:grass), label: "Grass", keys: "2" },
  Command { id: Order.choose(:leaf), label: "Leaf", keys: "3" },
  Command { id: Order.choose(:stone), label: "Stone", keys: "4" },
  Command { id: Order.choose(:paint), label: "Paint", keys: "5" },
  Command { id: Order.rain, label: "Rain", keys: "r" },
  Command { id: Order.zoom, label: "Close-up", keys: "z" },
]

pub fn Order.label(self) -> Text { @command().label }

// Its key, as that's printed on a keyboard.
pub fn Order.key_cap(self) -> Text { @command().keys.upper_ascii() }

fn Order.command(self) -> Command<Order> {
  commands.first_where(command => command.id == self) else panic("every order has a key")
}
