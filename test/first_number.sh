#!/bin/sh
# A program that starts a vehicle without giving its first number mustn't build.
set -e
mkdir -p tmp/first_number

builds() {
  cat > tmp/first_number/main.stet <<END
import bitset { BitSet }
import tilecast

fn main() { _ = $1 }
END
  stet build --dev tmp/first_number/main.stet -o tmp/first_number/main > tmp/first_number/log.txt 2>&1
}

# The second expression only adds the number, which shows that nothing else is wrong with the first.
needs_number() {
  if builds "$1"; then echo "this builds with no first number: $1"; exit 1; fi
  builds "$2" || { cat tmp/first_number/log.txt; exit 1; }
}

needs_number 'tilecast.Receiver.new(0, 2)' 'tilecast.Receiver.new(0, 2, 0)'
needs_number 'tilecast.Receiver(0, 2)' 'tilecast.Receiver(0, 2, 0)'
needs_number 'tilecast.Receiver.new(0, 2, edition: 7)' \
  'tilecast.Receiver.new(0, 2, first_sequence: 0, edition: 7)'

# Nor may a reply that's built by hand leave its number out.
needs_number 'tilecast.Ack { vehicle: 0, held: BitSet.new(), wanted: BitSet.new() }' \
  'tilecast.Ack { vehicle: 0, sequence: 0, held: BitSet.new(), wanted: BitSet.new() }'
