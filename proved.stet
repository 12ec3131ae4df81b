// The package's main promise, proved of the calls that a user makes.
import ./hintpack { Item, Packer, Table }

pub type Entry = irrelevant | exact(u32) | one_of(List<u32>)

spec fn is_acceptable(entry: Entry, value: u32) -> Bool {
  match entry {
    :irrelevant => true
    :exact(only) => value == only
    :one_of(values) => values.has(value)
  }
}

// Whatever the entries and options, a table that's packed, saved and loaded answers each entry with
// one of its own values. Nothing fails, unless an entry has no values.
pub fn pack_and_load(entries: [Entry], window: Size?, patience: Size) -> Table {
  claim succeeds == every entry in entries { entry is not :one_of([]) }
  claim if succeeds {
    result.size == entries.size
      and every i, entry in entries { result.get(i) is some(value) and is_acceptable(entry, value) }
  }

  var packer = Packer.new(window, patience)
  for i, entry in entries {
    invariant packer.size == i and every done in entries[..i] { done is not :one_of([]) }
    invariant every done in 0..i {
      every value: u32 {
        packer.accepts(done, value) == is_acceptable(entries[done], value)
      }
    }

    match entry {
      :irrelevant => packer.add_irrelevant()
      :exact(value) => packer.add_exact(value)
      :one_of(values) => packer.add_one_of(values)
    }
  }

  Table.from_bytes(packer.finish().bytes)
}

pub data Stretch { count: Size, entry: Entry }

spec fn start_of(stretches: [Stretch], i: Int) -> Int {
  decreases i
  claim result >= 0

  if 0 < i <= stretches.size { start_of(stretches, i - 1) + stretches[i - 1].count } else { 0 }
}

// The same holds for every entry of every stretch, however long it is and wherever it begins.
pub fn pack_stretches_and_load(stretches: [Stretch], window: Size?, patience: Size) -> Table {
  claim succeeds == every stretch in stretches { stretch.entry is not :one_of([]) }
  claim if succeeds {
    result.size == start_of(stretches, stretches.size) and every i, stretch in stretches {
      every at in start_of(stretches, i)..start_of(stretches, i + 1) {
        result.get(at) is some(value) and is_acceptable(stretch.entry, value)
      }
    }
  }

  var packer = Packer.new(window, patience)
  for i, stretch in stretches {
    invariant packer.size == start_of(stretches, i)
    invariant every done in 0..i {
      start_of(stretches, done + 1) <= packer.size
        and every at in start_of(stretches, done)..start_of(stretches, done + 1) {
          every value: u32 {
            packer.accepts(at, value) == is_acceptable(stretches[done].entry, value)
          }
        }
    }

    match stretch.entry {
      :irrelevant => packer.add_irrelevant(stretch.count)
      :exact(value) => packer.add_stretch(stretch.count, [value])
      :one_of(values) => packer.add_stretch(stretch.count, values)
    }
  }

  Table.from_bytes(packer.finish().bytes)
}

// Whatever the table held before, a list that isn't refused overrules no item: each one's number is
// answered with one of that item's own values. No earlier entry is spoiled, either.
pub fn add_list_and_load(take packer: Packer, size: Int, items: [Item]) -> Table {
  claim if succeeds {
    result.size == size and every item in items {
      result.get(item.entry) is some(value) and item.values.has(value)
    }
  }

  claim if succeeds {
    every entry in 0..(old packer).size {
      result.get(entry) is some(value) and (old packer).accepts(entry, value)
    }
  }

  packer.add_listed(size, items)
  Table.from_bytes(packer.finish().bytes)
}

// A list has only one right refusal, which is the same in any order.
pub proof fn refusal_ignores_order(
  start: Size,
  size: Int,
  items: [Item],
  shuffled: [Item],
  a: hintpack.ListError,
  b: hintpack.ListError,
) {
  require is_permutation(items, shuffled)
  require hintpack.is_right_refusal(a, start, size, items)
  require hintpack.is_right_refusal(b, start, size, shuffled)
  claim a == b

  prove every entry: Int {
    hintpack.agree(items, entry) == hintpack.agree(shuffled, entry)
  }
}
