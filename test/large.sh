#!/bin/sh
# Trims a long trial: four sensors that each write a chunk a second for 8 hours, with 288 moments.
set -eu

seconds=28800
mkdir run
echo sensor,offset > run/clocks.csv
awk -v n=$seconds 'BEGIN {
  print "name,start,end"
  for (t = 0; t < n; t += 100) print "mark," t + 24.25 "," t + 26.75
}' > run/moments.csv

# Makes a sensor whose clock is Unix time, with a snapshot every $2 seconds.
record() {
  mkdir "run/$1"
  awk -v n=$seconds -v period="$2" 'BEGIN {
    print "file,kind,start,end,base,calibration\ncal,calibration,0,0,,"
    for (t = 0; t < n; t++) {
      times = sprintf("%d,%d", 1799330000 + t, 1799330001 + t)
      if (t % period == 0) print "c" t ",snapshot," times ",,cal"
      else print "c" t ",delta," times ",c" t - 1 ","
    }
  }' > "run/$1/index.csv"
  (cd "run/$1" && awk -F, 'NR > 1 { print "x" > $1; close($1) }' index.csv)
  echo "$1,$3" >> run/clocks.csv
}

record camera 10 -1799330000
record imu 1 -1799330000
record map $seconds -1799330000
record thermal 10 ''

expect_chunks() {
  found=$(ls "run/$1" | grep -c '^c')
  [ "$found" -eq "$2" ] || { echo "$1: expected $2 chunks, but found $found"; exit 1; }
}

# One sensor goes first, and the whole trim then does the others.
"$PROGRAM" trim run --sensor imu > out
expect_chunks imu $((288 * 3 + 1))
for sensor in camera map thermal; do expect_chunks $sensor $((seconds + 1)); done

"$PROGRAM" trim run > out

# Each count but the last includes the calibration.
expect_chunks camera $((288 * 7 + 1))  # Seconds 20 to 26 of each hundred.
expect_chunks imu $((288 * 3 + 1))     # Seconds 24 to 26.
expect_chunks map $((28727 + 1))       # One chain, up to the last moment.
expect_chunks thermal $((seconds + 1))
expect_chunks discard/camera $((seconds - 288 * 7))

[ "$("$PROGRAM" needs run 288 | wc -l)" -eq $((8 + 4 + 28728 + seconds + 1)) ]

# With no offsets, everything comes back.
echo sensor,offset > run/clocks.csv
"$PROGRAM" trim run > out
for sensor in camera imu map thermal; do expect_chunks $sensor $((seconds + 1)); done

# Each clock is now read every second, with the latest reading first, to within half a second.
awk -v n=$seconds 'BEGIN {
  print "sensor,sensor_time,trial_time,error"
  for (t = n; t >= 0; t--) {
    reading = sprintf("%d,%d,0.5", 1799330000 + t, t)
    print "camera," reading "\nimu," reading "\nmap," reading
  }
}' > run/syncs.csv
"$PROGRAM" trim run > out
expect_chunks camera $((288 * 8 + 1))  # Seconds 20 to 27 of each hundred.
expect_chunks imu $((288 * 5 + 1))     # Seconds 23 to 27.
expect_chunks map $((28728 + 1))
expect_chunks thermal $((seconds + 1))

[ "$("$PROGRAM" when run imu 1799330024.25)" = '23.75 to 24.75 s' ]
