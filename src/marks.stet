// Names, such as keys or ids, each marked with the serials of some traced outcomes. It can be
// looked up from either side, so that nothing has to search all the names or all the outcomes.
//
// Thousands of serials may each be on the same 100,000 names, so forgetting one can't visit those.
// It's noted as forgotten, and swept away with the others of its block once that would pay.
import bytes { Bytes }
import ./serials { Block, Serial, Serials, block_of }

const sample_size = 16

pub type Marks {
  by_name: Map<Text, Serials> = Map(),
  by_block: Map<Block, Set<Text>> = Map(),  // the names that have a serial in each block
  forgotten: Serials = Serials.new(),       // these don't count, though names may still have them
}
  claim every name, marks in @by_name {
    every block, _ in marks.blocks { is_listed(@by_block, block, name) }
  }

spec fn is_listed(by_block: Map<Block, Set<Text>>, block: Block, name: Str) -> Bool {
  by_block.get(block) is some(names) and names.has(name)
}

spec fn is_stored(by_name: Map<Text, Serials>, name: Str, serial: Serial) -> Bool {
  by_name.get(name) is some(marks) and marks.has(serial)
}

pub Marks is Bytes

pub fn Marks.new() -> Marks { Marks {} }

pub proof fn equal_marks(a: Marks, b: Marks) {
  require a == b
  claim every name: Text, serial: Serial { a.has(name, serial) == b.has(name, serial) }
}

pub fn Marks.has(self, name: Str, serial: Serial) -> Bool {
  @by_name.get(name) is some(marks) and marks.has(serial) and not @forgotten.has(serial)
}

pub fn Marks.on(self, name: Str) -> Serials {
  claim every serial: Serial { result.has(serial) == @has(name, serial) }

  var marks = copy (@by_name.get(name) else return Serials.new())
  marks.remove_all(@forgotten)
  marks
}

pub fn Marks.names_with(self, serial: Serial) -> List<Text> {
  claim every name: Text { result.has(name) == @has(name, serial) }

  names = @by_block.get(block_of(serial)) else return []
  names.filter_map(name => if @has(name, serial) { copy name } else { none })
}

pub fn Marks.add(edit self, name: Str, serial: Serial) {
  claim every other: Text, mark: Serial {
    @has(other, mark) == ((old self).has(other, mark) or (other == name and mark == serial))
  }

  @add_all(name, Serials.of(serial))
}

pub fn Marks.add_all(edit self, name: Str, more: Serials) {
  claim every other: Text, serial: Serial {
    @has(other, serial) == ((old self).has(other, serial) or (other == name and more.has(serial)))
  }

  if more.is_empty() { return }

  // No run adds a forgotten serial, since traces.stet never uses one again. But a Marks can't know
  // that, and `more` may come from a record in the file. This keeps the claim above true of any
  // serial, whose old marks would otherwise count again, so callers have nothing to prove.
  if @forgotten.has_any(more) { @sweep_all() }

  spec listed = @by_block
  for block, _ in more.blocks {
    invariant every at: Block, other: Text {
      if is_listed(listed, at, other) { is_listed(@by_block, at, other) }
    }

    invariant every at: Block {
      if more.blocks.has(at) and not _rest.has(at) { is_listed(@by_block, at, name) }
    }

    @by_block.get_or_insert(block, Set()).add(name)
  }

  @by_name.get_or_insert(name, Serials.new()).add_all(more)
}

// Removes a name's marks, and returns them.
pub fn Marks.clear(edit self, name: Str) -> ignorable Serials {
  claim every serial: Serial { result.has(serial) == (old self).has(name, serial) }
  claim every other: Text, serial: Serial {
    @has(other, serial) == ((old self).has(other, serial) and other != name)
  }

  var marks = @by_name.swap_remove(name) else return Serials.new()
  for block, _ in marks.blocks { unlist(edit @by_block, block, name) }
  marks.remove_all(@forgotten)
  marks
}

// Removes a serial from every name. Returns the names that a sweep has found to have no marks left,
// so that a caller who keeps something for each marked name can drop it without a search of its
// own. A name may only be returned by a later call, when its block is swept.
pub fn Marks.forget(edit self, serial: Serial) -> ignorable List<Text> {
  claim every name: Text, other: Serial {
    @has(name, other) == ((old self).has(name, other) and other != serial)
  }

  @forgotten.add_all(Serials.of(serial))
  if @is_mostly_forgotten(block_of(serial)) { @sweep(block_of(serial)) } else { [] }
}

// Returns whether a sweep would take about half of a block's names off its list, or more.
fn Marks.is_mostly_forgotten(self, block: Block) -> Bool {
  names = @by_block.get(block) else return true
  sample = List.filled_by(
    sample_size,
    i => @by_name[names.key_at(i * names.size / sample_size)].part(block),
  )
  2 * sample.count(marks => @forgotten.has_all(marks)) >= sample_size
}

fn Marks.sweep_all(edit self) {
  claim every name: Text, serial: Serial { @has(name, serial) == (old self).has(name, serial) }
  claim every serial: Serial { not @forgotten.has(serial) }

  while @forgotten.blocks.keys().first() is some(block) { @sweep(block) }
}

// Takes a block's forgotten serials off its names. Returns the names that this leaves with none.
fn Marks.sweep(edit self, block: Block) -> ignorable List<Text> {
  claim every name: Text, serial: Serial { @has(name, serial) == (old self).has(name, serial) }
  claim every serial: Serial {
    @forgotten.has(serial) == ((old @forgotten).has(serial) and block_of(serial) != block)
  }

  gone = @forgotten.part(block)
  var cleared = List<Text>()
  names = @by_block.get(block)?.keys() else []
  prove every marked: Text, serial: Serial {
    if is_stored(@by_name, marked, serial) and gone.has(serial) { names.has(marked) }
  }

  for done, name in names {
    invariant every marked: Text, serial: Serial {
      is_stored(@by_name, marked, serial)
        == (is_stored(old @by_name, marked, serial)
          and not (gone.has(serial) and names[..done].has(marked)))
    }

    edit marks = @by_name[name]
    marks.remove_all(gone)
    if not marks.blocks.has(block) { unlist(edit @by_block, block, name) }
    if marks.is_empty() {
      @by_name.swap_remove(name)
      cleared.push(name)
    }
  }

  @forgotten.remove_all(gone)
  cleared
}

fn unlist(edit by_block: Map<Block, Set<Text>>, block: Block, name: Str) {
  claim every at: Block, other: Text {
    is_listed(by_block, at, other)
      == (is_listed(old by_block, at, other) and not (at == block and other == name))
  }

  by_block[block].swap_remove(name)
  if by_block[block].is_empty() { by_block.swap_remove(block) }
}
