// Items for tests.
import ./item { Item, Label, Work }
import ./money { Quantity, Rate }

pub fn priced(ref: Label, quantity: Quantity, rate: Rate) -> Item {
  Item { work: Work { ref, description: "Work", unit: "m", quantity }, rate }
}
