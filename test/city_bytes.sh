#!/bin/sh
# The whole city with limits in bytes. At 1,500, no packet may be longer, and there have to be fewer than
# the 342,168 that seven ingredients take. At 1,000,000, the digest is that of no limit, in city.sh. The
# program panics if a vehicle is left with a gap, or if a plan says that it's over its limit.
set -e
stet build bench/city/main.stet -o tmp/city_bytes
tmp/city_bytes 1 bytes > tmp/city_bytes.txt
diff - tmp/city_bytes.txt <<END
whole replies, 1500 bytes: 8434550361 bytes of replies
  115525 packets, 5137387 repairs, 9b372e37b248493e
  the longest has 1500 bytes
parts, 1500 bytes: 877506209 bytes of replies
  115525 packets, 5137387 repairs, 9b372e37b248493e
  the longest has 1500 bytes
parts lost singly, 1500 bytes: 993314374 bytes of replies
  129828 packets, 5583447 repairs, 6eb91203ca6c541a
  the longest has 1500 bytes
whole replies, 1000000 bytes: 2859562726 bytes of replies
  39062 packets, 6058226 repairs, 478a06fe8330f268
  the longest has 3849 bytes
END
