#!/bin/sh
# The whole city, through the built program and its vector code. The digests are of all that it
# broadcasts, so only a change to the plans or to a packet's layout should change them.
set -e
stet build bench/city/main.stet -o tmp/city
tmp/city > tmp/city.txt
diff - tmp/city.txt <<END
no limit: 39054 packets, 6017037 repairs, 36e6f25ad4db6f30
limit 16: 103421 packets, 5739277 repairs, 953d3268fc4178e7
END
