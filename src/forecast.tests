// Compares the forecast with the storekeeper himself.
import random
import ./draft { Draft }
import ./helpers
import ./season { Season }

fn row_of(order: Order, at: Size) -> Size {
  order.lines.find_where(line => at < line.end) else panic("it's in the order")
}

// Returns what's packed on each way that gets to the end of the note.
fn Forecaster.follow(edit self, draft: Draft) -> List<List<Packed>> {
  var ways: List<Step> = [Step { reading: Reading {} }]
  for at in draft.sources() {
    character = Character { byte: draft.order.text[at], row: row_of(draft.order, at) }
    ways = ways.flat_map(way => @steps(way.reading, character).map(step => {
      Step { reading: step.reading, packed: way.packed + step.packed }
    }))
  }

  ways.flat_map(way => @last_steps(way.reading).map(step => way.packed + step.packed))
}

// There should be one way, with his parcels, or none if any of them isn't on the order.
fn expected_ways(reader: Storekeeper, draft: Draft) -> List<List<Packed>> {
  var all = List<Packed>()
  for guess in reader.read(draft.note()) {
    parcel = guess.parcel else continue
    row = draft.order.lines.find_where(line => line.party.dish == parcel.item) else return []
    sources = copy draft.sources()[guess.scrap.start..guess.scrap.end]
    is_from_own_line = sources.any(at => row_of(draft.order, at) == row)
    all.push(Packed { row, quantity: parcel.quantity, is_from_own_line })
  }

  [all]
}

test "the forecast packs just what he does, on each day of a random season" (seed: Int) {
  set_time_limit(120s)
  var season = Season(seed), rng = random.new(seed)
  while not season.is_over() {
    var forecaster = Forecaster(season.storekeeper, season.order())
    for _ in 0..20 {
      draft = helpers.random_draft(edit rng, season.order(), rng.between(5, 34))
      expect forecaster.follow(draft) == expected_ways(season.storekeeper, draft)
    }

    _ = helpers.play_random_day(edit rng, edit season)
  }
}

// Random letters seldom spell a name twice, or across two lines.
test "the forecast packs just what he does, for every way to trim names that overlap" {
  set_time_limit(120s)
  order = Order(
    helpers.parties(
      each(
        [(4, :peas), (3, :pears), (6, :soup)],
        [(2, :soup), (5, :pears), (4, :peas)],
        [(5, :oats), (4, :stew), (7, :pasta)],
      )
    )
  )

  var forecaster = Forecaster(Storekeeper.new(), order)
  places = [order.lines[0].start] + order.lines.flat_map(line => {
    List.filled_by(line.name_end - line.name_start, at => line.name_start + at)
  })

  for choice in 0..1 << places.size {
    var draft = helpers.cut_to(order, 0)
    for bit, at in places {
      if (choice >> bit) & 1 == 1 { draft.toggle(at) }
    }

    expect forecaster.follow(draft) == expected_ways(Storekeeper.new(), draft)
  }
}
