#!/bin/sh
# A program that starts a vehicle without giving its first number mustn't build.
set -e
mkdir -p tmp/first_number

builds() {
  cat > tmp/first_number/main.stet <<END
import tilecast

fn main() { _ = $1 }
END
  stet build --dev tmp/first_number/main.stet -o tmp/first_number/main > tmp/first_number/log.txt 2>&1
}

# The second expression only adds the number, which shows that nothing else is wrong with the first.
needs_number() {
  if builds "$1"; then echo "this builds with no first number: $1"; exit 1; fi
  builds "$2" || { cat tmp/first_number/log.txt; exit 1; }
}

needs_number 'tilecast.Receiver.new(0, 2)' 'tilecast.Receiver.new(0, 2, 0)'
