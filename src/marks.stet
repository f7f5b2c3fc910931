// Names, such as keys or ids, each marked with the serials of some traced outcomes. It can be
// looked up from either side, so that nothing has to search all the names or all the outcomes.
import bytes { Bytes }
import ./serials { Block, Serial, Serials, block_of }

pub type Marks {
  by_name: Map<Text, Serials> = Map(),
  by_block: Map<Block, Set<Text>> = Map(),  // the names that have a serial in each block
}

pub Marks is Bytes

pub fn Marks.new() -> Marks { Marks {} }

pub fn Marks.has(self, name: Str, serial: Serial) -> Bool {
  @by_name.get(name) is some(marks) and marks.has(serial)
}

// Returns none if the name has no marks.
pub fn Marks.on(self, name: Str) -> read Serials? { @by_name.get(name) }

pub fn Marks.names_with(self, serial: Serial) -> List<Text> {
  names = @by_block.get(block_of(serial)) else return []
  names.filter_map(name => if @has(name, serial) { copy name } else { none })
}

pub fn Marks.add(edit self, name: Str, serial: Serial) { @add_all(name, Serials.of(serial)) }

pub fn Marks.add_all(edit self, name: Str, more: Serials) {
  if more.is_empty() { return }
  for block, _ in more.blocks { @by_block.get_or_insert(block, Set()).add(name) }
  @by_name.get_or_insert(name, Serials.new()).add_all(more)
}

// Removes a name's marks, and returns them.
pub fn Marks.clear(edit self, name: Str) -> ignorable Serials {
  marks = @by_name.swap_remove(name) else return Serials.new()
  for block, _ in marks.blocks { unlist(edit @by_block, block, name) }
  marks
}

// Removes a serial from every name. Returns the names that this leaves with no marks.
pub fn Marks.forget(edit self, serial: Serial) -> ignorable List<Text> {
  block = block_of(serial)
  var cleared = List<Text>()
  for name in @names_with(serial) {
    edit marks = @by_name[name]
    marks.remove(serial)
    if not marks.blocks.has(block) { unlist(edit @by_block, block, name) }
    if marks.is_empty() {
      @by_name.swap_remove(name)
      cleared.push(name)
    }
  }

  cleared
}

fn unlist(edit by_block: Map<Block, Set<Text>>, block: Block, name: Str) {
  by_block[block].swap_remove(name)
  if by_block[block].is_empty() { by_block.swap_remove(block) }
}
