// The storekeeper's catalog. Most foods in it have a look-alike that nobody can eat.

// A quantity is one digit, so numbers that end up side by side in a note never merge.
pub type Quantity = Int where 1 <= it <= 9

pub type Packing = tins | bags | jars

// `usual` is the quantity that the storekeeper expects before he has had any orders. Only food has
// a `packing`. The rows are in alphabetical order, which settles his ties.
pub table Item | usual: Quantity | packing: Packing? {
  beads        | 3               | none
  beans        | 5               | :tins
  beets        | 4               | :jars
  boots        | 2               | none
  bread        | 7               | :bags
  cards        | 2               | none
  carrots      | 5               | :bags
  chains       | 4               | none
  cheese       | 3               | :tins
  cord         | 6               | none
  corn         | 4               | :tins
  oars         | 2               | none
  oats         | 5               | :bags
  pasta        | 6               | :bags
  paste        | 2               | none
  pears        | 3               | :jars
  peas         | 4               | :tins
  pegs         | 8               | none
  rice         | 5               | :bags
  rope         | 3               | none
  soap         | 3               | none
  soup         | 6               | :tins
  stew         | 4               | :tins
  straw        | 7               | none
}

pub fn Item.is_food(self) -> Bool { @packing is not none }

test "the catalog is in alphabetical order" { expect Item.all.map(item => item.name).is_sorted() }

test "no name is part of another, so writing one in full doesn't order two" {
  item = each(Item.all)
  expect Item.all.count(other => other.name.contains(item.name)) == 1
}
