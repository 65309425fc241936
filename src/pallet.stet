// Kits are sold by the pallet, so a depot's stock is rounded up.
import ./number
import ./survey { Population }

pub data Pallet { kits: PalletSize }
pub type PalletSize = Int where it >= 1

// Without --pallet, kits are bought one at a time, which rounds nothing.
pub const single_kit = Pallet { kits: 1 }

pub Pallet is Shown {
  fn text(self) -> Text { "{@kits}" }
}

pub Pallet is FromText {
  misfit = "has to be a whole number of at least 1"

  fn read(text: Str) -> Pallet? {
    kits = try number.read_whole(text)
    Pallet { kits: try PalletSize.of(kits) }
  }
}

// What to buy for one depot.
pub data Order {
  pallets: Int,
  stock: i128,  // the kits to put in it, which may not fit in an Int once they're rounded up
}

// If the last pallet doesn't fit, the depot is filled from it, and the rest of it is left over.
pub fn Pallet.order(self, needed: Population, capacity: Population?) -> Order {
  require if capacity is some(most) { needed <= most }

  // These are the fewest pallets that will do, and all of them go in unless the depot is full.
  claim (result.pallets - 1) * @kits < needed <= result.pallets * @kits
  claim result.stock == result.pallets * @kits or (capacity is some(most) and result.stock == most)

  // No stock is lowered, gains a whole pallet, overfills its depot or is more than was bought.
  claim needed <= result.stock < needed + @kits
  claim if capacity is some(most) { result.stock <= most }
  claim result.stock <= result.pallets * @kits

  pallets = needed.ceil_div(@kits)
  bought = i128(pallets) * @kits
  Order { pallets, stock: if capacity is some(most) { min(bought, most) } else { bought } }
}
