// The package's main promise, proved of the calls that a user makes.
import ./hintpack { Packer, Table }

pub type Entry = irrelevant | exact(u32) | one_of(List<u32>)

spec fn is_acceptable(entry: Entry, value: u32) -> Bool {
  match entry {
    :irrelevant => true
    :exact(only) => value == only
    :one_of(values) => values.has(value)
  }
}

// Whatever the entries and options, a table that's packed, saved and loaded answers each entry with
// one of its own values. Nothing fails, unless an entry has no values.
pub fn pack_and_load(entries: [Entry], window: Size?, patience: Size) -> Table {
  claim succeeds == every entry in entries { entry is not :one_of([]) }
  claim if succeeds {
    result.size == entries.size
      and every i, entry in entries { result.get(i) is some(value) and is_acceptable(entry, value) }
  }

  var packer = Packer.new(window, patience)
  for i, entry in entries {
    invariant packer.size == i and every done in entries[..i] { done is not :one_of([]) }
    invariant every done in 0..i {
      every value: u32 {
        packer.accepts(done, value) == is_acceptable(entries[done], value)
      }
    }

    match entry {
      :irrelevant => packer.add_irrelevant()
      :exact(value) => packer.add_exact(value)
      :one_of(values) => packer.add_one_of(values)
    }
  }

  Table.from_bytes(packer.finish().bytes)
}
