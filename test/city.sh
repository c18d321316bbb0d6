#!/bin/sh
# The whole city, through the built program and its vector code. The digests are of all that it
# broadcasts, so only a change to the plans or to a packet's layout should change them.
set -e
stet build bench/city/main.stet -o tmp/city
tmp/city > tmp/city.txt
diff - tmp/city.txt <<END
no limit: 39062 packets, 6058226 repairs, 478a06fe8330f268
limit 16: 103771 packets, 5544705 repairs, 80fa19b5f6331f45
END
