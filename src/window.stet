// Reads a file a piece at a time, so that only what's asked for has to fit in memory.
import io
import ./frames

pub const piece_size = 1 << 16

pub type Window {
  file: read io.File,
  pub readonly file_size: Size,
  start: Size = 0,  // the offset of `bytes` in the file
  bytes: List<u8> = [],
}

pub fn Window.new(file: io.File) -> Window { Window { file, file_size: file.size() } }

// Returns `count` bytes from offset `at`, or fewer if the file ends first.
pub fn Window.read(edit self, at: Size, count: Size) -> edit [u8] fails io.Error {
  require at <= @file_size

  size = min(count, @file_size - at)
  if at < @start or at + size > @start + @bytes.size {
    wanted = min(max(size, piece_size), @file_size - at)
    @bytes = @file.read_exact(at, wanted) else fail @file.error(:changed)
    @start = at
  }

  @bytes[at - @start..][..size]
}

// Returns the payload of the frame at offset `at`, or none if no whole frame is there.
pub fn Window.payload_at(edit self, at: Size) -> List<u8>? {
  if at > @file_size { return none }

  size = try frames.size_of(@read(at, frames.header_size), at)
  if size > @file_size - at - frames.header_size { return none }
  copy try frames.payload_of(@read(at, frames.header_size + size), at)
}
