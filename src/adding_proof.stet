// The terms in which claims say what a packer's entries accept. Nothing here is compiled.
part of hintpack

// Whether an entry that has been added may be answered with a value. The claims of the methods
// that add entries say which values those are.
pub spec fn Packer.accepts(self, entry: Int, value: u32) -> Bool {
  accepts(@draft, @blocks, entry, value)
}

spec fn accepts(draft: Draft, blocks: Indexer, entry: Int, value: u32) -> Bool {
  position = entry % block_size
  if 0 <= entry and entry / block_size < blocks.size() {
    blocks.accepts(entry / block_size, position, value)
  } else {
    draft.is_blank(position) or draft.lists(position, value)
  }
}

// Whether every value that has been added is less than a limit.
pub spec fn Packer.is_below(self, limit: Int) -> Bool {
  @draft.is_below(limit) and @blocks.is_below(limit)
}

// Whether the entries of an earlier state accept just what they did.
pub spec fn Packer.keeps(self, before: Packer) -> Bool {
  every entry in 0..before.size {
    every value: u32 { @accepts(entry, value) == before.accepts(entry, value) }
  }
}

spec fn Acceptable.has(self, value: u32) -> Bool {
  if self is :one_of(listed) { listed.has(value) } else { true }
}

// Whether every value that's listed is less than a limit.
spec fn Acceptable.is_below(self, limit: Int) -> Bool {
  if self is :one_of(listed) {
    every value in listed { value < limit }
  } else {
    true
  }
}
