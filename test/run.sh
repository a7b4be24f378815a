#!/bin/sh
# Tests the output and exit codes of the built program, $PROGRAM. It runs in an empty folder.
set -eu

# Runs a command, saves what it prints in the files out and err, and checks its exit code.
expect_exit() {
  expected_code=$1
  shift
  code=0
  "$@" > out 2> err || code=$?
  if [ "$code" != "$expected_code" ]; then
    echo "$*: expected exit code $expected_code, but got $code: $(cat err)"
    exit 1
  fi
}

expect_text() {
  grep -qF -- "$2" "$1" || { echo "expected '$2' in $1, but got: $(cat "$1")"; exit 1; }
}

expect_exit 2 "$PROGRAM" preview missing
expect_text err 'no such file or folder'

expect_exit 0 "$PROGRAM" --help
expect_text out usage

mkdir -p run/lidar
printf 'name,start,end\nvictim,12,15\n' > run/moments.csv
printf 'sensor,offset\nlidar,0\n' > run/clocks.csv
cat > run/lidar/index.csv <<END
file,kind,start,end,base,calibration
s1,snapshot,0,10,,
d1,delta,10,20,s1,
s2,snapshot,20,30,,
END
for chunk in s1 d1 s2; do echo $chunk > run/lidar/$chunk; done

expect_exit 0 "$PROGRAM" preview run
expect_text out '2 chunks (6 B)  1 chunk (3 B)'

# A kept chunk that's a link to an unneeded one would break when that one moved.
cp -R run linked
ln -sf s2 linked/lidar/s1
expect_exit 2 "$PROGRAM" preview linked
expect_text err 'linked/lidar/s1: a chunk has to be a plain file'

# Chunks aren't moved through a link, to wherever it may lead.
cp -R run planted
mkdir elsewhere
ln -s ../elsewhere planted/discard
expect_exit 2 "$PROGRAM" trim planted
test -f planted/lidar/s2

# A link doesn't pass for a trial that has no readings, even if it leads nowhere.
ln -s gone.csv run/syncs.csv
expect_exit 2 "$PROGRAM" trim run
expect_text err 'run/syncs.csv'
rm run/syncs.csv
echo sensor,sensor_time,trial_time,error > run/syncs.csv

# Only Linux can tell that a recorder still has a CSV file open.
if [ "$(uname)" = Linux ]; then
  for sheet in run/lidar/index.csv run/moments.csv run/clocks.csv run/syncs.csv; do
    expect_exit 2 "$PROGRAM" trim run 3>> $sheet
    expect_text err "$sheet: it's still being written"
    test -f run/lidar/s2
  done

  expect_exit 0 "$PROGRAM" when run lidar -2.5 3>> run/lidar/index.csv
  expect_text out '-2.5 to -2.5 s'
fi

expect_exit 0 "$PROGRAM" trim run/
expect_text out 'delete run/discard.'
test "$(cat run/lidar/s1 run/lidar/d1 run/discard/lidar/s2 | tr '\n' ' ')" = 's1 d1 s2 '
test ! -e run/lidar/s2

# A move that's cut short can leave one file with both names.
ln run/discard/lidar/s2 run/lidar/s2
echo taken > run/discard/lidar/spare-1
expect_exit 1 "$PROGRAM" trim run
expect_text err 'discard/lidar holds 1 file (6 B) that no index accounts for'
test "$(ls run/discard/lidar | tr '\n' ' ')" = 's2 spare-1 spare-2 '
test ! -e run/lidar/s2

# The spare that the trim made is accounted for, unlike the file that had taken its name.
rm run/discard/lidar/spare-1
expect_exit 0 "$PROGRAM" trim run
expect_text out 'delete run/discard.'
