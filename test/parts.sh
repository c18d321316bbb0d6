#!/bin/sh
# A map of four million tiles in parts of 64 bytes, and one part for the largest map that there can be,
# through the built program.
set -e
stet build bench/parts/main.stet -o tmp/parts
tmp/parts 4194304 > tmp/parts.txt
diff - tmp/parts.txt <<END
forward: 65536 parts, 262144 needed, 0 unheard
backward: 65536 parts, 262144 needed, 0 unheard
shuffled: 65536 parts, 262144 needed, 0 unheard
40 bytes cover tiles 0 to 4294967294
END
