// Messages that tests build by hand.
import bitset { BitSet }
import ../radio/ack { Ack }
import ../radio/frame { Kind }
import ../radio/ids { Vehicle }

pub fn reply(vehicle: Vehicle, held: [Size], wanted: [Size], sequence: u64 = 0) -> Ack {
  Ack { vehicle, sequence, held: BitSet.of(held), wanted: BitSet.of(wanted) }
}

// Returns a message with a sound frame, whatever its body.
pub fn sealed(kind: Kind, body: [u8]) -> List<u8> {
  frame.seal(kind, body.size, (edit message) => message.extend(body))
}

// Returns a message cut short at each place, and with each of its bits flipped.
pub fn damaged_copies(message: [u8]) -> List<List<u8>> {
  var copies = List.filled_by(message.size, size => copy message[..size])
  for bit in 0..8 * message.size {
    var flipped = copy message
    flipped[bit / 8] ^= u8(1) << (bit % 8)
    copies.push(flipped)
  }

  copies
}
