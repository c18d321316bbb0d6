#!/bin/sh
# The whole city, through the built program and its vector code. The digests are of what the package
# broadcast before it was tuned.
set -e
stet build bench/city/main.stet -o tmp/city
tmp/city > tmp/city.txt
diff - tmp/city.txt <<END
no limit: 39054 packets, 6017037 repairs, 33bbbccd625b362b
limit 16: 103421 packets, 5739277 repairs, 17a7a5309f69747c
END
