#!/bin/sh
# People copy README.md's examples, so each has to print what's shown below it. And whatever vehicles
# an example starts have to be heard again after a restart.
set -e
rm -rf tmp/readme
mkdir -p tmp/readme
awk '
  /^```stet$/ { file = "tmp/readme/example" ++count ".stet"; next }
  /^```text$/ { file = "tmp/readme/example" count ".txt"; next }
  /^```$/ { file = "" }
  file { sub("city/tilecast", "tilecast"); print > file }
' README.md

# Runs an example, and prints the number of the last reply that its planner had from vehicle 0.
last_number() {
  sed '$ s/^}$/  Console.print("{planner.last_sequence(0) else 0}")\n}/' "$1" > tmp/readme/numbered.stet
  stet run tmp/readme/numbered.stet | tail -n 1
}

for example in tmp/readme/example*.stet; do
  stet run "$example" | diff "${example%.stet}.txt" -
  before=$(last_number "$example")
  after=$(last_number "$example")
  [ "$after" -gt "$before" ] || { echo "$example: reply $before, and $after after a restart"; exit 1; }
done
