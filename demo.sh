#!/bin/sh
# Makes a five-minute trial to try the trimmer on, in a new folder. Its chunks hold only zeros.
set -eu

trial=${1:?usage: demo.sh NEW_FOLDER}
mkdir "$trial"

cat > "$trial/moments.csv" <<END
name,start,end
víctima encontrada,72,95
track stuck,210,224.5
END

cat > "$trial/clocks.csv" <<END
sensor,offset
camera,2.5
lidar,-1000
thermal,
END

# record SENSOR CLOCK_AT_START SECONDS_PER_CHUNK CHUNKS_PER_SNAPSHOT KB_PER_CHUNK
record() {
  mkdir "$trial/$1"
  {
    echo file,kind,start,end,base,calibration
    echo "cal.yaml,calibration,$2,$2,,"
    echo 'scale: 1' > "$trial/$1/cal.yaml"
    n=0
    while [ $((n * $3)) -lt 300 ]; do
      times=$(($2 + n * $3)),$(($2 + (n + 1) * $3))
      if [ $((n % $4)) -eq 0 ]; then
        echo "$n.bin,snapshot,$times,,cal.yaml"
      else
        echo "$n.bin,delta,$times,$((n - 1)).bin,"
      fi
      dd if=/dev/zero of="$trial/$1/$n.bin" bs=1000 count="$5" 2> /dev/null
      n=$((n + 1))
    done
  } > "$trial/$1/index.csv"
}

record camera 0 4 5 80
record lidar 1000 10 6 50
record thermal 500 30 2 20
