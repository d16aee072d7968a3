import ./helpers

fn hut_with(parcels: [Parcel]) -> Hut {
  var hut = Hut { pantry: [] }
  hut.unpack(parcels)
  hut
}

fn suppers(plates: [Plate]) -> List<Supper> { plates.map(plate => plate.supper()) }

test "guests get their dish, and what's left over keeps" {
  var hut = hut_with([Parcel { item: :soup, quantity: 3 }])
  expect suppers(hut.serve(helpers.parties([(2, :soup)]))) == [:as_booked, :as_booked]
  expect hut.pantry == [:soup]
}

test "nobody eats soap" {
  var hut = hut_with([Parcel { item: :soap, quantity: 2 }])
  expect suppers(hut.serve(helpers.parties([(2, :soup)]))) == [:hungry, :hungry]
  expect hut.shed == [:soap, :soap]
}

test "a party that makes do doesn't take a later party's dish" {
  var hut = hut_with([Parcel { item: :rice, quantity: 3 }])
  expect suppers(hut.serve(helpers.parties([(2, :soup), (2, :rice)])))
    == [:made_do, :hungry, :as_booked, :as_booked]
}

test "a guest who makes do gets the oldest food" {
  var hut = hut_with([Parcel { item: :rice, quantity: 1 }, Parcel { item: :oats, quantity: 1 }])
  expect hut.serve(helpers.parties([(1, :soup)]))[0].food == :rice
}

test "all that arrives is eaten or kept" (parcels: List<Parcel>, parties: List<Party>) {
  var hut = hut_with(parcels)
  plates = hut.serve(parties)
  for item in Item.all {
    arrived = parcels.filter(parcel => parcel.item == item).sum(parcel => Int(parcel.quantity))
    eaten = plates.count(plate => plate.food is some(food) and food == item)
    kept = hut.pantry.count(food => food == item) + hut.shed.count(other => other == item)
    expect eaten + kept == arrived
  }

  for party in parties {
    bookings = parties.count(other => other == party)
    expect plates.count(plate => plate.party == party) == bookings * party.size
  }

  expect hut.pantry.is_empty() or not suppers(plates).has(:hungry)
}
