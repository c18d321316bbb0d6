// What every message has around it: a byte for its kind in front, and a CRC-32C of the kind and the
// body behind. Numbers in messages are little-endian.
import crc

// 'P' and 'A' stood for the layouts that had no edition. Don't use them again, or such a message
// could be misread.
pub table Kind | letter: u8 {
  packet       | 'p'
  ack          | 'a'
  part         | 'r'
}

// `other_kind` is a sound message that isn't the one asked for, such as a neighbor's reply that a
// vehicle overhears.
pub type FrameError = damaged | other_kind

FrameError is Shown {
  fn text(self) -> Text {
    match self {
      :damaged => "the message is damaged"
      :other_kind => "the message is of another kind"
    }
  }
}

pub const overhead = 5

// Returns a message with the body that `write` appends. It's made with room for `body_size` bytes.
pub fn seal(kind: Kind, body_size: Int, write: fn(edit List<u8>)) -> List<u8> {
  var message = List<u8>()
  message.reserve_exact(overhead + body_size)
  message.push(kind.letter)
  write(edit message)
  message.put_le32(crc.crc32c(0, message))
  message
}

// Whether a message says that it's of this kind. Only `open` can tell whether it's sound.
pub fn looks_like(kind: Kind, message: [u8]) -> Bool { message.first() == kind.letter }

// Returns a message's body.
pub fn open(kind: Kind, message: [u8]) -> [u8] fails FrameError {
  claim succeeds == is_sealed(kind, message)
  claim if succeeds { result == message[1..message.size - 4] }

  if message.size < overhead { fail :damaged }
  end = message.size - 4
  if message.load_le32(end) != crc.crc32c(0, message[..end]) { fail :damaged }
  if message[0] != kind.letter { fail :other_kind }
  message[1..end]
}

// Whether a message is of this kind, and has the right checksum.
pub spec fn is_sealed(kind: Kind, message: [u8]) -> Bool {
  end = message.size - 4
  message.size >= overhead
    and message[0] == kind.letter
    and message.load_le32(end) == crc.crc32c_of(0, message[..end])
}
