// Lists what was packed, and what's in the hut's stores.
import ../catalog { Item }
import ../storekeeper { Guess }

// Returns what these guesses brought, such as "6 soup, 2 rice".
pub fn packed(guesses: [Guess]) -> Text {
  parcels = storekeeper.parcels(guesses)
  if parcels.is_empty() { return "nothing" }
  parcels.map(parcel => "{parcel.quantity} {parcel.item.name}").join(", ")
}

// Counts some stores, as in "4 beans, 1 rice".
pub fn stores(items: [Item]) -> Text { store_entries(items).join(", ") }

pub fn store_entries(items: [Item]) -> List<Text> {
  if items.is_empty() { return ["nothing"] }
  Item.all
    .filter(item => items.has(item))
    .map(item => "{items.count(other => other == item)} {item.name}")
}
