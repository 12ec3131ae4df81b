// The proof that a packed index leads each block to its number. Nothing here is compiled.
part of hintpack

// Whether layers have an acceptable value for an entry, unless any will do.
spec fn Packer.is_answered_by(self, layers: [SavedLayer], entry: Int) -> Bool {
  (every value: u32 { @accepts(entry, value) }) or any value: u32 {
    packed.has_value(layers, entry, value) and @accepts(entry, value)
  }
}

// Whether each entry so far accepts only its block's number, if that has one.
spec fn Packer.follows(self, index: Index) -> Bool {
  (every at in 0..@size {
    every value: u32 {
      if index.number(at) is some(number) { @accepts(at, value) == (value == number) }
    }
  })
    and every limit: Int {
      if index.is_below(limit) { @is_below(limit) }
    }
}

proof fn has_numbers(layers: [SavedLayer], packer: Packer, index: Index) {
  require packer.follows(index), every at in 0..packer.size { packer.is_answered_by(layers, at) }
  claim every at in 0..packer.size {
    if index.number(at) is some(number) { packed.has_value(layers, at, number) }
  } by {
    prove not (packer.accepts(at, 0) and packer.accepts(at, 1))
  }
}
