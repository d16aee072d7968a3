// The guests who book each day, and the full supply order that would feed them.
import random
import ./catalog { Item, Packing, Quantity }

const regulars_per_season = 7
pub const parties_per_day = 4

pub type Food = Item where it.is_food()

pub type Guests = climbers | scouts | nuns | geologists | skiers | painters | shepherds | birders

// A party that has booked a dish. Each guest eats one tin, bag or jar of it.
pub data Party { guests: Guests, size: Quantity, dish: Food }

// Otherwise one parcel could pass for the delivery of two lines.
spec fn have_different_dishes(parties: [Party]) -> Bool {
  every j in 0..parties.size {
    every i in 0..j { parties[i].dish != parties[j].dish }
  }
}

pub spec fn is_one_days_bookings(parties: [Party]) -> Bool {
  parties.size == 4
    and have_different_dishes(parties)
    and every party in parties { party.size >= 2 }
}

// Returns the parties for each day. They're drawn from a few regulars, who keep to one dish and
// mostly to one size, so that it pays to teach the storekeeper.
pub fn book_season(seed: Int, days: Size) -> List<List<Party>> {
  claim result.size == days and every parties in result { is_one_days_bookings(parties) }

  var rng = random.new(seed), regulars = List<Party>(), bookings = List<List<Party>>()
  dishes = rng.sample(Item.all.filter(item => item.is_food()), regulars_per_season)
  prove every j in 0..dishes.size {
    every i in 0..j { dishes[i] != dishes[j] }
  }

  for at, guests in rng.sample(Guests.all, regulars_per_season) {
    invariant regulars.size == at
    invariant every done, party in regulars { party.dish == dishes[done] and 3 <= party.size <= 8 }

    regulars.push(Party { guests, size: rng.between(3, 8), dish: dishes[at] })
  }

  for _ in 0..days {
    var parties = rng.sample(regulars, parties_per_day)
    spec usual = parties
    prove have_different_dishes(usual)
    for edit party in parties {
      if rng.below(4) == 0 {
        party.size += if rng.below(2) == 0 { 1 } else { -1 }
      }
    }

    bookings.push(parties)
  }

  bookings
}

// One party's part of an order, such as "6 tins of soup and ". The positions are in the order's
// text, and the number is at `start`.
pub data Line { party: Party, start: Size, name_start: Size, name_end: Size, end: Size }

// The text has the line's number and its name, with no other number between them. Every packing
// has four letters, so the name comes after 10 characters, as in "6 tins of ".
pub spec fn Line.is_written_in(self, text: [u8]) -> Bool {
  @start + 10 == @name_start
    and @name_start < @name_end <= @end <= text.size
    and text[@start] == '0' + @party.size
    and (any packing: Packing { text[@start + 1..@name_start] == " {packing.name} of " })
    and text[@name_start..@name_end] == @party.dish.name
    and every at in @start + 1..@name_end { text[at] is not '1'..='9' }
}

pub type Order { pub readonly text: Text, pub readonly lines: List<Line> }
  claim every line in @lines { line.is_written_in(@text) }
  claim @text.size == (@lines.last()?.end else 0)
  claim every byte in @text.bytes { byte < 128 }
  // Each number begins a line.
  claim every at, byte in @text.bytes {
    byte is not '1'..='9' or any line in @lines { line.start == at }
  }

pub fn Order.new(parties: [Party]) -> Order {
  claim result.lines.map(line => line.party) == parties

  var text = "", lines = List<Line>()
  for at, party in parties {
    invariant every line in lines { line.is_written_in(text) }
    invariant every byte in text.bytes { byte < 128 }
    invariant every place, byte in text.bytes {
      byte is not '1'..='9' or any line in lines { line.start == place }
    }

    start = text.size
    text.add("{party.size} {packing(party.dish).name} of ")
    name_start = text.size
    text.add(party.dish.name)
    name_end = text.size
    if at + 1 < parties.size { text.add(" and ") }
    lines.push(Line { party, start, name_start, name_end, end: text.size })
  }

  Order { text, lines }
}

fn packing(dish: Food) -> Packing { dish.packing else panic("food has a packing") }
