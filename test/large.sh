#!/bin/sh
# Runs the built program on large files whose answers are known.
set -eu

expect_line() {
  grep -qxF -- "$1" out || { echo "expected '$1', but got: $(head -20 out)"; exit 1; }
}

# There are 240,000 people, and every two share a device. Half make a project, and a quarter invite
# a friend. That's just over a million rows, with the newest people first.
awk 'BEGIN {
  print "timestamp,event,user_id,anonymous_id,source"
  for (i = 239999; i >= 0; i--) {
    t = 1600000000 + i * 100; device = "device-" int(i / 2); ids = "user-" i "," device
    print t ",visit,," device ",source-" i % 7
    print t + 10 ",signup," ids ","
    print t + 20 ",pricing," ids ","
    if (i % 2 == 0) print t + 30 ",project," ids ","; else print t + 30 ",docs," ids ","
    if (i % 4 == 0) print t + 40 ",invite," ids ","
  }
}' > many.csv
"$PROGRAM" many.csv visit signup project invite --within 1m > out
expect_line '240,000 people started: 60,000 completed (25%), 179,999 dropped out, 1 still going'

# The same file with 0 for signed out gives the same report.
sed 's/,visit,,/,visit,0,/' many.csv > zero.csv
"$PROGRAM" zero.csv visit signup project invite --within 1m --signed-out 0 | diff out -

# So does one with semicolons, commas in a heading, a similar heading and an odd space.
sed -e 's/,/;/g' -e 's/$/;Paris, France;0/' -e "1s/Paris.*/Street, city, zip$(printf ';_source\t')/" \
  many.csv > odd.csv
"$PROGRAM" odd.csv visit signup project invite --within 1m | diff out -

# So do JSON lines that take turns at three spellings of their keys.
awk -F, 'NR > 1 {
  split("event,Event,eventName", event); split("user_id,userID,User Id", user); n = NR % 3 + 1
  print "{\"_time\":0,\"Time\":" $1 ",\"" event[n] "\":\"" $2 "\",\"" user[n] "\":\"" $3 "\"," \
    "\"deviceId\":\"" $4 "\",\"UTM_Source\":\"" $5 "\"}"
}' many.csv > many.jsonl
"$PROGRAM" many.jsonl visit signup project invite --within 1m | diff out -

# Everyone who didn't make a project read the docs.
"$PROGRAM" many.csv visit signup project invite --within 1m --or project=docs > out
expect_line 'project        120,000  60,000        50%   60,000            0     20s'
expect_line 'docs           120,000       0         0%  119,999            1     20s'

# Ignoring the docs leaves the other detour as it was. An ignored step still counts.
"$PROGRAM" many.csv visit signup project invite --within 1m --ignore 'doc*' --ignore visit > out
expect_line '240,000 people started: 60,000 completed (25%), 179,999 dropped out, 1 still going'
expect_line 'pricing                           119,999                100%'
if grep -q docs out; then echo 'an ignored action is listed'; exit 1; fi

# One bot starts 100,000 attempts, and only the last can finish.
awk 'BEGIN {
  for (i = 0; i < 100000; i++) {
    print "{\"time\":" 1600000000 + i * 100 ",\"event\":\"a\",\"user_id\":1}"
    print "{\"time\":" 1600000001 + i * 100 ",\"event\":\"b\",\"user_id\":1}"
  }
  print "{\"time\":1609999902,\"event\":\"c\",\"user_id\":1}"
}' > bot.jsonl
"$PROGRAM" bot.jsonl a b c --within 1m > out
expect_line '1 person started: 1 completed (100%), 0 dropped out, 0 still going'

# 100,000 accounts take turns on one device.
awk 'BEGIN {
  print "time,event,user_id,device_id"
  for (i = 0; i < 100000; i++) {
    print 1600000000 + i * 100 ",visit,,kiosk"
    print 1600000001 + i * 100 ",signup," i ",kiosk"
  }
}' > kiosk.csv
"$PROGRAM" kiosk.csv visit signup --within 1m > out
expect_line '100,000 people started: 100,000 completed (100%), 0 dropped out, 0 still going'

# A bot starts 10,000 attempts. Each ends at one instant, where 13 steps compete for 12 actions whose
# rows are repeated 10,000 times.
awk 'BEGIN {
  print "time,event,user_id"
  for (i = 0; i < 10000; i++) {
    print 1600000000 + i ",start,1"
    for (way = 1; way <= 12; way++) print "1600010000,way" way ",1"
  }
}' > crowded.csv
set -- start
for step in $(seq 13); do
  set -- "$@" "step$step"
  for way in $(seq 12); do set -- "$@" --or "step$step=way$way"; done
done
"$PROGRAM" crowded.csv "$@" --within 1d > out 2> err
expect_line '13. step12       1    100%      100%        0            1'
