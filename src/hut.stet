// The hut's stores, and how supper is served from them.
import ./catalog { Item }
import ./orders { Food, Party }
import ./storekeeper { Parcel }

// Each entry is one tin, bag or jar, oldest first. What can't be eaten goes in the shed.
pub type Hut { pub readonly pantry: List<Food>, pub readonly shed: List<Item> = [] }
  // No food is left in the shed, where nobody would look for it.
  claim every item in @shed { not item.is_food() }

// One guest's supper.
pub data Plate { party: Party, food: Food? = none }

pub table Supper | points: Int {
  as_booked      | 3
  made_do        | 1
  hungry         | 0
}

pub fn Plate.supper(self) -> Supper {
  food = @food else return :hungry
  if food == @party.dish { :as_booked } else { :made_do }
}

// A few tins are left from last season, so that the first mistake doesn't starve anyone.
pub fn Hut.new() -> Hut { Hut { pantry: [:beans, :beans, :beans, :beans] } }

spec fn portions(pantry: [Food], item: Item) -> Int { pantry.count(food => food == item) }

// How many of an item the hut has, wherever they're kept.
pub spec fn Hut.stock(self, item: Item) -> Int {
  portions(@pantry, item) + @shed.count(other => other == item)
}

pub spec fn delivered(parcels: [Parcel], item: Item) -> Int {
  parcels.sum(parcel => if parcel.item == item { parcel.quantity } else { 0 })
}

pub fn Hut.unpack(edit self, parcels: [Parcel]) {
  // The hut gains exactly what's in the parcels, and the older food stays in front.
  claim every item: Item {
    @stock(item) == (old self).stock(item) + delivered(parcels, item)
  }

  claim (old @pantry).is_prefix_of(@pantry)

  for at, parcel in parcels {
    invariant every item: Item {
      @stock(item) == (old self).stock(item) + delivered(parcels[..at], item)
    }

    if parcel.item.is_food() {
      @pantry.grow_by(parcel.quantity, parcel.item)
    } else {
      @shed.grow_by(parcel.quantity, parcel.item)
    }
  }
}

pub spec fn served(plates: [Plate], item: Item) -> Int {
  plates.count(plate => plate.food is some(food) and food == item)
}

// Each party, once for each of its guests.
pub spec fn seats(parties: [Party]) -> [Party] {
  parties.flat_map(party => range_list(0, party.size).map(_ => party))
}

// Everyone who can have their own dish gets it, before anyone makes do with another.
pub fn Hut.serve(edit self, parties: [Party]) -> List<Plate> {
  // There's one plate for each guest, in the parties' order.
  claim result.map(plate => plate.party) == seats(parties)

  // Serving neither makes food nor loses any.
  claim every food: Food {
    portions(@pantry, food) + served(result, food) == portions(old @pantry, food)
  }

  claim @shed == old @shed

  // Nobody goes hungry while there's food, or makes do while their dish is left.
  claim every plate in result { plate.food is not none or @pantry.is_empty() }
  claim every plate in result {
    plate.food == plate.party.dish or not @pantry.has(plate.party.dish)
  }

  var plates = List<Plate>()
  for party in parties { plates.grow_by(party.size, Plate { party }) }

  for edit plate in plates {
    if @pantry.find(plate.party.dish) is some(at) { plate.food = @pantry.remove(at) }
  }

  for edit plate in plates {
    if plate.food is none and not @pantry.is_empty() { plate.food = @pantry.remove(0) }
  }

  plates
}
