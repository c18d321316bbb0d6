#!/bin/sh
# The whole city, through the built program and its vector code. The digests are of all that it
# broadcasts, so only a change to the plans or to a packet's layout should change them. Replies in
# parts have to give the same packets as whole ones, and with no limit take under 286 MB. The program
# panics if a vehicle is left with a gap.
set -e
stet build bench/city/main.stet -o tmp/city
tmp/city > tmp/city.txt
diff - tmp/city.txt <<END
whole replies, no limit: 2859562726 bytes of replies
  39062 packets, 6058226 repairs, 478a06fe8330f268
parts, no limit: 215055510 bytes of replies
  39062 packets, 6058226 repairs, 478a06fe8330f268
parts lost singly, no limit: 226853940 bytes of replies
  45851 packets, 6422619 repairs, a2a6869e591e0cd8
whole replies, limit 16: 7569962775 bytes of replies
  103771 packets, 5544705 repairs, 80fa19b5f6331f45
parts, limit 16: 795059589 bytes of replies
  103771 packets, 5544705 repairs, 80fa19b5f6331f45
parts lost singly, limit 16: 751448623 bytes of replies
  93538 packets, 5292464 repairs, cb5e8a8457b7c302
END
