import json { Json }

// The limit catches a slip of the finger before it reaches the printer.
pub type CopyCount = Int where 0 <= it <= 99_999, "Enter from 0 to 99,999 copies."

// A bookshop holds copies for readers to pick up, and takes `sale_copies` more for its shelves.
pub data Shop { name: Text, address: Text, sale_copies: CopyCount = 0, is_retired: Bool = false }
pub Shop is Json

pub fn Shop.copies_to_sell(self) -> Int {
  if @is_retired { 0 } else { @sale_copies }
}
