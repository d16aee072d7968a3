// Finds the best way to trim an order, among all notes that keep only numbers, letters of the names
// and single spaces. There are billions of those, so it goes along the order once, and of the
// beginnings that leave the storekeeper in the same state it keeps only those that no other beats.
import ./draft { Draft }
import ./forecast { Character, Forecaster, Packed, Reading, Step }
import ./hut { Hut }
import ./orders { Line, Order, parties_per_day }
import ./storekeeper { Parcel, Storekeeper }

// Returns the note that works with the fewest changes to this draft, and then the shortest.
pub fn nearest_that_works(reader: Storekeeper, draft: Draft, allowance: Size) -> Draft? {
  notes = Search(:own_parcels, reader, draft, allowance).run()
  best = try notes
    .filter(note => note.brings_every_dish(draft.order))
    .min_by(note => (note.changes, note.size))
  best.draft_of(draft.order)
}

// Of the notes that bring only dishes in the order, returns the one that scores most at this hut's
// supper. Ties go to the nearest to this draft, and then the shortest.
pub fn best_scoring(reader: Storekeeper, hut: Hut, draft: Draft, allowance: Size) -> Draft {
  notes = Search(:any_dishes, reader, draft, allowance).run()
  best = notes.min_by(note => (-note.points(hut, draft.order), note.changes, note.size))
    else panic("the empty note is always there, unless another beats it")
  best.draft_of(draft.order)
}

// Which parcels a note may bring: one for each line that would earn its tick, or any of the dishes.
type Wanted = own_parcels | any_dishes

// A note, or its beginning. `kept` has a bit for each character of the order, `changes` counts
// those that differ from the draft, and `brought` is how much has been packed of each row's dish.
//
// An order fits in `kept`, since it has four lines, and none is longer than the 22 characters of
// "7 bags of carrots and ".
data Note {
  kept: i128 = 0,
  size: Size = 0,
  changes: Size = 0,
  brought: [Size; parties_per_day] = [0; parties_per_day],
}

// Beginnings with the same state can go on in just the same ways.
data State { reading: Reading = Reading {}, ends_in_space: Bool = false }

type Search { wanted: Wanted, draft: Draft, allowance: Size, forecaster: Forecaster }

fn Search.new(wanted: Wanted, reader: Storekeeper, draft: Draft, allowance: Size) -> Search {
  Search { wanted, draft, allowance, forecaster: Forecaster(reader, draft.order) }
}

// Returns the whole notes that no other beats.
fn Search.run(take self) -> List<Note> {
  var beginnings = Map<State, List<Note>>()
  beginnings[State {}] = [Note {}]
  for row, line in copy @draft.order.lines {
    for at in line.start..line.end {
      // Every note drops the other characters, so they make none nearer than another.
      if @may_keep(line, at) { beginnings = @with_or_without(beginnings, row, at) }
    }
  }

  var whole = List<Note>()
  for state, notes in beginnings {
    for step in @forecaster.last_steps(state.reading) {
      for note in notes {
        if @after_packing(note, step.packed) is some(packed) { offer(edit whole, packed) }
      }
    }
  }

  whole
}

fn Search.may_keep(self, line: Line, at: Size) -> Bool {
  at == line.start or line.name_start <= at < line.name_end or @draft.order.text[at] == ' '
}

// Takes each beginning past one more character of the order, both dropping it and keeping it.
fn Search.with_or_without(
  edit self,
  beginnings: Map<State, List<Note>>,
  row: Size,
  at: Size,
) -> Map<State, List<Note>> {
  var next = copy beginnings
  if @draft.kept[at] {
    for _, edit notes in next {
      for edit note in notes { note.changes += 1 }
    }
  }

  character = Character { byte: @draft.order.text[at], row }
  is_space = character.byte == ' '
  for state, notes in beginnings {
    if is_space and state.ends_in_space { continue }
    for step in @forecaster.steps(state.reading, character) {
      longer = notes.filter_map(note => @after_keeping(note, at, step))
      if longer.is_empty() { continue }
      edit rivals = next.get_or_insert(State { reading: step.reading, ends_in_space: is_space }, [])
      for note in longer { offer(edit rivals, note) }
    }
  }

  next
}

// Returns none if the note would be too long, or bring a parcel that isn't wanted.
fn Search.after_keeping(self, note: Note, at: Size, step: Step) -> Note? {
  if note.size == @allowance { return none }
  var longer = try @after_packing(note, step.packed)
  longer.kept |= i128(1) << at
  longer.size += 1
  if not @draft.kept[at] { longer.changes += 1 }
  longer
}

fn Search.after_packing(self, note: Note, parcels: [Packed]) -> Note? {
  var later = copy note
  for parcel in parcels {
    earns_tick = parcel.is_from_own_line
      and parcel.quantity == @draft.order.lines[parcel.row].party.size
      and later.brought[parcel.row] == 0
    if @wanted is :own_parcels and not earns_tick { return none }
    later.brought[parcel.row] += parcel.quantity
  }

  later
}

// Of notes that are as good as each other the first stays, so a tie always goes the same way.
fn offer(edit rivals: List<Note>, note: Note) {
  if rivals.any(rival => rival.is_as_good_as(note)) { return }
  rivals.retain(rival => not note.is_as_good_as(rival))
  rivals.push(note)
}

// This relies on more food never making a supper worse.
fn Note.is_as_good_as(self, other: Note) -> Bool {
  if @size > other.size or @changes > other.changes { return false }
  for row, quantity in @brought {
    if quantity < other.brought[row] { return false }
  }

  true
}

fn Note.brings_every_dish(self, order: Order) -> Bool { not @brought[..order.lines.size].has(0) }

fn Note.points(self, hut: Hut, order: Order) -> Int {
  var later = copy hut
  for row, line in order.lines {
    later.unpack(List.filled(@brought[row], Parcel { item: line.party.dish, quantity: 1 }))
  }

  later.serve(order.lines.map(line => line.party)).sum(plate => plate.supper().points)
}

fn Note.draft_of(self, order: Order) -> Draft {
  var draft = Draft(order)
  for at in 0..order.text.size {
    if (@kept >> at) & 1 == 0 { draft.drop(at, at + 1) }
  }

  draft
}
