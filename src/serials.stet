// A set of the serial numbers that traced outcomes go by.
//
// Outcomes that are forced on one busy key can all taint each other's keys, so thousands of sets
// may have thousands of members each. That's why they're kept as bits. The bits are in blocks, so
// that a set of one is small however high its number is.
import bytes { Bytes }

pub type Serial = Size
pub type Block = Size

const block_size = 64

pub type Serials { pub readonly blocks: Map<Block, u64> = Map() }
  claim every _, bits in @blocks { bits != 0 }

pub Serials is Bytes

pub fn block_of(serial: Serial) -> Block { serial / block_size }

fn bit_of(serial: Serial) -> u64 { u64(1) << (serial % block_size) }

pub fn Serials.new() -> Serials { Serials {} }

pub fn Serials.of(serial: Serial) -> Serials {
  claim every other: Serial { result.has(other) == (other == serial) }

  Serials { blocks: Map.of_pairs([(block_of(serial), bit_of(serial))]) }
}

pub fn Serials.is_empty(self) -> Bool { @blocks.is_empty() }

// A block with no members isn't kept. This is inline because tracing a busy key is slower without.
inline fn Serials.bits_in(self, block: Block) -> u64 { @blocks.get(block) else 0 }

pub fn Serials.has(self, serial: Serial) -> Bool {
  (@bits_in(block_of(serial)) & bit_of(serial)) != 0
}

pub fn Serials.list(self) -> List<Serial> {
  var members = List<Serial>()
  for block, _ in @blocks {
    for serial in block * block_size..(block + 1) * block_size {
      if @has(serial) { members.push(serial) }
    }
  }

  members
}

pub fn Serials.add_all(edit self, more: Serials) {
  claim every serial: Serial { @has(serial) == ((old self).has(serial) or more.has(serial)) }
  claim every block: Block {
    @blocks.has(block) == ((old @blocks).has(block) or more.blocks.has(block))
  }

  for block, bits in more.blocks {
    invariant every at: Block {
      added = if _rest.has(at) { 0 } else { more.bits_in(at) }
      @bits_in(at) == ((old self).bits_in(at) | added)
    }

    @blocks[block] = @bits_in(block) | bits
  }
}

pub fn Serials.remove_all(edit self, gone: Serials) {
  claim every serial: Serial {
    @has(serial) == ((old self).has(serial) and not gone.has(serial))
  }

  claim every block: Block {
    if @blocks.has(block) { (old @blocks).has(block) }
  }

  for block, bits in gone.blocks {
    invariant every at: Block {
      removed = if _rest.has(at) { 0 } else { gone.bits_in(at) }
      @bits_in(at) == ((old self).bits_in(at) & ~removed)
    }

    left = @bits_in(block) & ~bits
    if left == 0 { @blocks.swap_remove(block) } else { @blocks[block] = left }
  }
}

// Returns the members that are in one block.
pub fn Serials.part(self, block: Block) -> Serials {
  claim every serial: Serial {
    result.has(serial) == (@has(serial) and block_of(serial) == block)
  }

  bits = @blocks.get(block) else return Serials.new()
  Serials { blocks: Map.of_pairs([(block, bits)]) }
}

pub fn Serials.has_any(self, others: Serials) -> Bool {
  claim every serial: Serial { result or not (@has(serial) and others.has(serial)) }

  others.blocks.any((block, bits) => (@bits_in(block) & bits) != 0)
}

pub fn Serials.has_all(self, others: Serials) -> Bool {
  others.blocks.all((block, bits) => (@bits_in(block) & bits) == bits)
}
