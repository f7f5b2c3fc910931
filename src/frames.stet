// Checksummed frames, by which a reader tells a whole record from a torn or damaged one.
//
// A frame is a header and a payload. The header has the payload's size (8 bytes), the payload's
// checksum (4), and a checksum of those two and the frame's offset in its file (4). So a frame is
// only valid where it was written, and a search can reject an offset without reading a payload.
import crc

pub const header_size = 16

// Returns the frame to write at offset `at`.
pub fn encode(at: Size, payload: [u8]) -> List<u8> {
  claim result.size == header_size + payload.size

  var frame = List<u8>()
  frame.put_le64(u64(payload.size))
  frame.put_le32(crc.crc32c(0, payload))
  frame.put_le32(header_checksum(at, frame))
  frame.extend(payload)
  frame
}

// `bytes` are a file's from offset `at`. Returns the size of the payload that their header gives,
// or none if they don't start with one.
pub fn size_of(bytes: [u8], at: Size) -> Size? {
  header = try bytes.slice(0, header_size)
  if header.all(byte => byte == 0) { return none }  // Unused space is never a frame.
  if header.le32(12) != header_checksum(at, header[..12]) { return none }
  Size.of(try header.le64(0))
}

// Returns the payload of the frame that they start with, or none if no whole frame is there.
pub fn payload_of(bytes: [u8], at: Size) -> [u8]? {
  payload = try bytes.slice(header_size, header_size + try size_of(bytes, at))
  if bytes.le32(8) == crc.crc32c(0, payload) { payload } else { none }
}

fn header_checksum(at: Size, fields: [u8]) -> u32 {
  crc.crc32c(crc.crc32c(0, u64(at).le_bytes()), fields)
}
