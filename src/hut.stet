// The hut's stores, and how supper is served from them.
import ./catalog { Item }
import ./orders { Food, Party }
import ./storekeeper { Parcel }

// Each entry is one tin, bag or jar, oldest first. What can't be eaten goes in the shed.
pub type Hut { pub readonly pantry: List<Food>, pub readonly shed: List<Item> = [] }

// One guest's supper.
pub data Plate { party: Party, food: Food? = none }

pub table Supper | points: Int {
  as_booked      | 3
  made_do        | 1
  hungry         | 0
}

pub fn Plate.supper(self) -> Supper {
  food = @food else return :hungry
  if food == @party.dish { :as_booked } else { :made_do }
}

// A few tins are left from last season, so that the first mistake doesn't starve anyone.
pub fn Hut.new() -> Hut { Hut { pantry: [:beans, :beans, :beans, :beans] } }

pub fn Hut.unpack(edit self, parcels: [Parcel]) {
  for parcel in parcels {
    if parcel.item.is_food() {
      @pantry.grow_by(parcel.quantity, parcel.item)
    } else {
      @shed.grow_by(parcel.quantity, parcel.item)
    }
  }
}

spec fn portions(pantry: [Food], food: Food) -> Int { pantry.count(other => other == food) }

spec fn served(plates: [Plate], food: Food) -> Int { plates.count(plate => plate.food == food) }

// Everyone who can have their own dish gets it, before anyone makes do with another.
pub fn Hut.serve(edit self, parties: [Party]) -> List<Plate> {
  claim result.size == parties.sum(party => party.size)

  // Serving neither makes food nor loses any.
  claim every food: Food {
    portions(@pantry, food) + served(result, food) == portions(old @pantry, food)
  }

  // Nobody goes hungry while there's food, or makes do while their dish is left.
  claim every plate in result { plate.food is not none or @pantry.is_empty() }
  claim every plate in result {
    plate.food == plate.party.dish or not @pantry.has(plate.party.dish)
  }

  var plates = List<Plate>()
  for party in parties { plates.grow_by(party.size, Plate { party }) }

  for edit plate in plates {
    if @pantry.find(plate.party.dish) is some(at) { plate.food = @pantry.remove(at) }
  }

  for edit plate in plates {
    if plate.food is none and not @pantry.is_empty() { plate.food = @pantry.remove(0) }
  }

  plates
}
