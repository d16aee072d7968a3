// Tells what happens at the hut: who ate what, the jokes about what can't be eaten, and the verdict
// on a season.
import ../catalog { Item }
import ../hut { Plate }
import ../orders { Party }

// Says what one party ate. `plates` may include other parties' plates.
pub fn supper(party: Party, plates: [Plate]) -> Text {
  own = plates.filter(plate => plate.party == party)
  as_booked = own.count(plate => plate.supper() is :as_booked)
  if as_booked == party.size {
    return "The {party.guests.name} had their {party.dish.name}."
  }

  var parts = List<Text>()
  if as_booked > 0 { parts.push("{as_booked} had {party.dish.name}") }
  for item in Item.all {
    made_do = own.count(plate => plate.supper() is :made_do and plate.food == item)
    if made_do > 0 { parts.push("{made_do} made do with {item.name}") }
  }

  hungry = own.count(plate => plate.supper() is :hungry)
  if hungry > 0 { parts.push("{hungry} went hungry") }
  "Of the {party.guests.name}, {parts.join(", ")}."
}

// What happens at the hut when this arrives.
pub table remark(item: Item) -> Str? {
  :beads  => "Somebody has started a necklace."
  :boots  => "The boots were boiled for an hour, to no effect."
  :cards  => "A game of rummy takes everyone's mind off supper."
  :chains => "The mule would like a word about the chains."
  :cord   => "Cord, it turns out, is not a kind of noodle."
  :oars   => "The nearest lake is a day's walk down."
  :paste  => "The wallpaper has never looked better."
  :pegs   => "At least the washing will stay on the line."
  :rope   => "The rope is high in fiber, but nobody is tempted."
  :soap   => "The guests have never been so clean."
  :straw  => "The mule, at least, dines well."
  else    => none
}

pub table verdict(percent: Int) -> Str {
  100     => "Every guest had the dish they booked. The storekeeper thinks you can read his mind."
  95..=99 => "You and the storekeeper have a language of your own. The hut is booked for years."
  85..=94 => "The guidebook calls the kitchen \"dependable, with the odd surprise\"."
  70..=84 => "The guidebook praises the view, and suggests bringing a sandwich."
  40..=69 => "The guidebook lists the hut under hardware."
  else    => "Word has spread, and the climbers now take the other ridge."
}
