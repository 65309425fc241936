const of_500 = Pallet { kits: 500 }

test "a pallet's size is written as a population is" {
  expect Pallet.read(each("500", "+500", "0500", "500.0", "500.00", " 500 ")) == of_500
  expect Pallet.read("1") == Pallet { kits: 1 }
  expect Pallet.read("{Int.max_value()}") == Pallet { kits: Int.max_value() }
}

test "any other size is refused, and so is zero" {
  sizes = ["0", "0.0", "-1", "2.5", "1.000", "5.", "1e3", "", " ", "ten", "9223372036854775808"]
  like_csv = ["1,000", "5,", `"5"`, "5\n", "5\nB,6"]
  expect Pallet.read(each(sizes[..] + like_csv)) is none
}

test "a stock is rounded up, unless it's zero or whole pallets already" {
  capacity: Population? = each(none, 3000, 9000)
  expect of_500.order(2750, capacity) == Order { pallets: 6, stock: 3000 }
  expect of_500.order(2501, capacity) == Order { pallets: 6, stock: 3000 }
  expect of_500.order(2500, capacity) == Order { pallets: 5, stock: 2500 }
  expect of_500.order(1, capacity) == Order { pallets: 1, stock: 500 }
  expect of_500.order(0, capacity) == Order { pallets: 0, stock: 0 }
}

test "rounding stops at the capacity, and the last pallet is still ordered" {
  expect of_500.order(2550, capacity: 2600) == Order { pallets: 6, stock: 2600 }
  expect of_500.order(2600, capacity: 2600) == Order { pallets: 6, stock: 2600 }
  expect of_500.order(2550, capacity: 2999) == Order { pallets: 6, stock: 2999 }
  expect of_500.order(7, capacity: 80) == Order { pallets: 1, stock: 80 }
  expect of_500.order(0, capacity: 0) == Order { pallets: 0, stock: 0 }
}

test "a rounded stock is exact, even if it doesn't fit in 64 bits" {
  most = Int.max_value()
  expect Pallet { kits: 1 }.order(most, none) == Order { pallets: most, stock: most }
  expect Pallet { kits: most }.order(1, none) == Order { pallets: 1, stock: most }
  expect Pallet { kits: most - 1 }.order(most, none).stock.text() == "18446744073709551612"
  expect Pallet { kits: most - 1 }.order(most, most) == Order { pallets: 2, stock: most }
}
