// Names, such as keys or ids, each marked with the serials of some traced outcomes. It can be
// looked up from either side, so that nothing has to search all the names or all the outcomes.
import bytes { Bytes }
import ./serials { Block, Serial, Serials, block_of }

pub type Marks {
  by_name: Map<Text, Serials> = Map(),
  by_block: Map<Block, Set<Text>> = Map(),  // the names that have a serial in each block
}
  claim every name, marks in @by_name {
    every block, _ in marks.blocks { is_listed(@by_block, block, name) }
  }

spec fn is_listed(by_block: Map<Block, Set<Text>>, block: Block, name: Str) -> Bool {
  by_block.get(block) is some(names) and names.has(name)
}

pub Marks is Bytes

pub fn Marks.new() -> Marks { Marks {} }

pub proof fn equal_marks(a: Marks, b: Marks) {
  require a == b
  claim every name: Text, serial: Serial { a.has(name, serial) == b.has(name, serial) }
}

pub fn Marks.has(self, name: Str, serial: Serial) -> Bool {
  @by_name.get(name) is some(marks) and marks.has(serial)
}

// Returns none if the name has no marks.
pub fn Marks.on(self, name: Str) -> read Serials? { @by_name.get(name) }

pub fn Marks.names_with(self, serial: Serial) -> List<Text> {
  claim every name: Text { result.has(name) == @has(name, serial) }

  names = @by_block.get(block_of(serial)) else return []
  names.filter_map(name => if @has(name, serial) { copy name } else { none })
}

pub fn Marks.add(edit self, name: Str, serial: Serial) {
  claim every other: Text, mark: Serial {
    @has(other, mark) == ((old self).has(other, mark) or (other == name and mark == serial))
  }

  @add_all(name, Serials.of(serial))
}

pub fn Marks.add_all(edit self, name: Str, more: Serials) {
  claim every other: Text, serial: Serial {
    @has(other, serial) == ((old self).has(other, serial) or (other == name and more.has(serial)))
  }

  if more.is_empty() { return }
  for block, _ in more.blocks {
    invariant every at: Block, other: Text {
      if is_listed(old @by_block, at, other) { is_listed(@by_block, at, other) }
    }

    invariant every at: Block {
      if more.blocks.has(at) and not _rest.has(at) { is_listed(@by_block, at, name) }
    }

    @by_block.get_or_insert(block, Set()).add(name)
  }

  @by_name.get_or_insert(name, Serials.new()).add_all(more)
}

// Removes a name's marks, and returns them.
pub fn Marks.clear(edit self, name: Str) -> ignorable Serials {
  claim every serial: Serial { result.has(serial) == (old self).has(name, serial) }
  claim every other: Text, serial: Serial {
    @has(other, serial) == ((old self).has(other, serial) and other != name)
  }

  marks = @by_name.swap_remove(name) else return Serials.new()
  for block, _ in marks.blocks { unlist(edit @by_block, block, name) }
  marks
}

// Removes a serial from every name. Returns the names that this leaves with no marks.
pub fn Marks.forget(edit self, serial: Serial) -> ignorable List<Text> {
  claim every name: Text, other: Serial {
    @has(name, other) == ((old self).has(name, other) and other != serial)
  }

  block = block_of(serial)
  var cleared = List<Text>()
  names = @names_with(serial)
  for done, name in names {
    invariant every marked: Text, other: Serial {
      @has(marked, other)
        == ((old self).has(marked, other) and not (other == serial and names[..done].has(marked)))
    }

    edit marks = @by_name[name]
    marks.remove(serial)
    if not marks.blocks.has(block) { unlist(edit @by_block, block, name) }
    if marks.is_empty() {
      @by_name.swap_remove(name)
      cleared.push(name)
    }
  }

  cleared
}

fn unlist(edit by_block: Map<Block, Set<Text>>, block: Block, name: Str) {
  claim every at: Block, other: Text {
    is_listed(by_block, at, other)
      == (is_listed(old by_block, at, other) and not (at == block and other == name))
  }

  by_block[block].swap_remove(name)
  if by_block[block].is_empty() { by_block.swap_remove(block) }
}
