// Lets a block that has very many values be compared with another, without going through them all.
part of stored

// An entry is wide if it accepts more values than this.
const max_narrow = 256

// What searches and comparisons use in place of a block that has wide entries.
pub type Outline {
  wide: Entries,
  // The wide entries whose values differ from those of the entry before.
  pub readonly unlike: Entries,
  // The block, with its wide entries made irrelevant.
  pub readonly sketch: Block,
  // The columns that a plan could use: any other has only wide entries, and for each run that it
  // could fill there's a smaller value here.
  samples: List<Column>,
}

pub spec fn Outline.is_for(self, block: Block) -> Bool { block.is_within(@sketch) }

// Returns none if the block has no wide entries.
pub fn Outline.of(block: Block) -> Frozen<Outline>? {
  claim if result is some(outline) { outline.is_for(block) }

  if block.columns.size <= max_narrow { return none }
  wide = wide_entries(block)
  if wide == 0 { return none }

  var differing: Entries = 1
  for column in block.columns { differing |= column.entries ^ (column.entries <<% 1) }
  Frozen.of(Outline {
    wide,
    unlike: wide & differing,
    sketch: block.without(wide),
    samples: samples_of(block, wide),
  })
}

fn wide_entries(block: Block) -> Entries {
  var counts = [0; block_size], wide: Entries = 0
  for column in block.columns {
    each_position(column.entries & ~wide, position => {
      counts[position] += 1
      if counts[position] > max_narrow { wide |= u64(1) << position }
    })
  }

  wide
}

fn samples_of(block: Block, wide: Entries) -> List<Column> {
  // For each entry, the longest run so far that starts there.
  var longest = [0; block_size], samples = List<Column>()
  for column in block.columns {
    accepting = column.entries | block.irrelevant
    var is_sample = column.entries & ~wide != 0
    each_position(accepting & ~(accepting <<% 1), start => {
      length = (~(accepting >> start)).trailing_zeros()
      if length > longest[start] { (longest[start], is_sample) = (length, true) }
    })

    if is_sample { samples.push(column) }
  }

  samples
}

fn Stored.wide(self) -> Entries { @outline?.wide else 0 }

fn Stored.samples(self) -> [Column] {
  if @outline is some(outline) { outline.samples } else { @block.columns }
}

// Returns a small block that takes the same room as the intersection of two, or none if they
// conflict. It adds the number of values that it tried to `steps`.
fn stand_in(a: Stored, b: Stored, edit steps: Size) -> Block? {
  irrelevant = a.block.irrelevant & b.block.irrelevant
  var columns = List<Column>()
  add_samples(a, b, edit columns, edit steps)
  add_samples(b, a, edit columns, edit steps)

  // The samples miss only the values that wide entries of both blocks have.
  if served(columns) | irrelevant | (a.wide() & b.wide()) != all_entries { return none }
  if a.wide() != 0 and b.wide() != 0 { add_common_values(a, b, edit columns, edit steps) }
  if served(columns) | irrelevant != all_entries { return none }

  var draft = Draft.new()
  for Column { value, entries } in columns { draft.allow_all(entries, value) }
  draft.take_block()
}

// Adds each of one block's samples, for the entries in which the other accepts it too.
fn add_samples(one: Stored, other: Stored, edit columns: List<Column>, edit steps: Size) {
  irrelevant = one.block.irrelevant & other.block.irrelevant
  steps += one.samples().size
  for Column { value, entries } in one.samples() {
    common = (entries | one.block.irrelevant) & other.block.entries_accepting(value) & ~irrelevant
    if common != 0 { columns.push(Column { value, entries: common }) }
  }
}

fn served(columns: [Column]) -> Entries {
  var entries: Entries = 0
  for column in columns { entries |= column.entries }
  entries
}

// Adds the values that both blocks list, in rising order, until one suits all of their wide
// entries. No later one could do better. It's usually the first, and ranges that don't meet are
// leapt over.
fn add_common_values(a: Stored, b: Stored, edit columns: List<Column>, edit steps: Size) {
  irrelevant = a.block.irrelevant & b.block.irrelevant
  open = (a.wide() | a.block.irrelevant) & (b.wide() | b.block.irrelevant) & ~irrelevant
  var in_a = a.block.columns[..], in_b = b.block.columns[..]
  while in_a.first() is some(one) and in_b.first() is some(other) {
    steps += 1
    if one.value < other.value {
      in_a = from_value(in_a, other.value)
    } else if other.value < one.value {
      in_b = from_value(in_b, one.value)
    } else {
      entries =
        (one.entries | a.block.irrelevant) & (other.entries | b.block.irrelevant) & ~irrelevant
      if columns.last() is not some(last) or last.entries != entries or last.value > one.value {
        columns.push(Column { value: one.value, entries })
      }

      if open & ~entries == 0 { return }
      (in_a, in_b) = (in_a[1..], in_b[1..])
    }
  }
}

// Drops the columns below a value. It looks near the start first, since it often drops just one.
inline fn from_value(columns: [Column], value: u32) -> [Column] {
  var end = 1
  while end < columns.size and columns[end].value < value { end *= 2 }
  columns[columns.first_items(end).partition_point(column => column.value < value)..]
}
