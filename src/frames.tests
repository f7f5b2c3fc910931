test "a frame reads back, whatever is around it" (
  before: List<u8>,
  payload: List<u8>,
  after: List<u8>,
) {
  file = before + encode(before.size, payload) + after
  expect payload_of(file[before.size..], before.size) == payload[..]
}

test "a frame with a changed byte is rejected" (payload: List<u8>, position: u16, byte: u8) {
  var frame = encode(0, payload)
  at = Int(position) % frame.size
  frame[at] = if frame[at] == byte { ~byte } else { byte }
  expect payload_of(frame, 0) is none
}

test "a frame that's cut short is rejected" (payload: List<u8>, position: u16) {
  frame = encode(0, payload)
  expect payload_of(frame[..Int(position) % frame.size], 0) is none
}

test "a frame is only valid where it was written" {
  expect payload_of(encode(0, "record"), 1) is none
}

test "unused space isn't a frame" {
  expect payload_of(List.filled(64, u8(0)), each(0..64)) is none
}
