// The trials that the scenes in this folder start from. A scene runs the real main on a simulated
// machine, where the trial's folder is t.
import server/scenarios { read_file, remove_file, write_file }
import /src/main

// What each chunk's file holds.
pub type Filling = two_bytes | own_name | own_path

// The first three fields are the rows of moments.csv, clocks.csv and syncs.csv. A file whose rows
// are none is left out.
pub data Sample {
  moments: Text? = none,
  offsets: Text = "",
  readings: Text? = none,
  indexes: List<(Text, Text)>,  // Each sensor's name, and its whole index.
  filling: Filling = :two_bytes,
}

pub const sync_headings = "sensor,sensor_time,trial_time,error\n"

fn files_listed_in(index: Str) -> List<Text> { index.lines()[1..].map(row => Text(row.cut(',').0)) }

fn Sample.contents(self, sensor: Str, file: Str) -> Text {
  match @filling {
    :two_bytes => "x\n"
    :own_name => file
    :own_path => "{sensor}/{file}"
  }
}

// Runs the scene on a machine that has the sample, with each chunk in its sensor's folder.
pub fn with_trial(sample: Sample, scene: fn()) {
  scenarios.run(main.main, autostart: false, () => {
    if sample.moments is some(rows) { write_file("t/moments.csv", "name,start,end\n{rows}") }
    write_file("t/clocks.csv", "sensor,offset\n{sample.offsets}")
    if sample.readings is some(rows) { write_file("t/syncs.csv", sync_headings + rows) }
    for (sensor, index) in sample.indexes {
      write_file("t/{sensor}/index.csv", index)
      for file in files_listed_in(index) {
        write_file("t/{sensor}/{file}", sample.contents(sensor, file))
      }
    }

    scene()
  })
}

// Returns those of a sensor's chunks that are intact in the folder, such as "cam" or "discard/cam".
// They're in the order of the sample's index, and have no ".bin".
pub fn Sample.chunks_in(self, folder: Str) -> Text {
  sensor = folder.trim_prefix("discard/")
  (_, index) = @indexes.first_where(entry => entry.0 == sensor) else panic("it has this sensor")
  files_listed_in(index)
    .filter(file => read_file("t/{folder}/{file}") == @contents(sensor, file))
    .map(file => Text(file.trim_suffix(".bin")))
    .join(" ")
}

// Puts a chunk in the discard folder, as an earlier trim might have.
pub fn discard_by_hand(chunk: Str) {
  write_file("t/discard/{chunk}", read_file("t/{chunk}") else panic("the sample has this chunk"))
  remove_file("t/{chunk}")
}

pub const lidar_index = """
  file,kind,start,end,base,calibration
  cal,calibration,90,90,,
  s1,snapshot,100,110,,cal
  d1,delta,110,120,s1,
  d2,delta,120,130,d1,
  s2,snapshot,130,140,,cal
  d3,delta,140,160,s2,

  """

pub const thermal_index =
  "file,kind,start,end,base,calibration\nt1,snapshot,0,9,,\nt2,delta,9,20,t1,\n"

// The one moment falls in lidar's d1, and nobody knows thermal's offset.
pub const basic = Sample {
  moments: "víctima,12,15\n",
  offsets: "lidar,-100\nthermal,\n",
  indexes: [("lidar", lidar_index), ("thermal", thermal_index)],
  filling: :own_name,
}

// What `preview t -w 30` prints for that trial.
pub const first_preview = """
  Moment     Window      Needs
  1 víctima  12 to 15 s  5 chunks (11 B)

            0 s                       60 s
  Moments  |      1=                      |
  lidar    |+++++#####....................|
  thermal  all kept, since its clock offset is unknown
  # in a moment  + needed to read those  . not needed  ! needed, but missing

  Sensor   Kept stretches
  lidar    0 to 20 s
  thermal  all

  Sensor    Offset  Keep             Discard
  lidar     -100 s  3 chunks (7 B)   3 chunks (6 B)
  thermal  unknown  2 chunks (4 B)   0 chunks (0 B)
  Total             5 chunks (11 B)  3 chunks (6 B)

  """

pub const cam_index = """
  file,kind,start,end,base,calibration
  cal,calibration,0,0,,
  0,snapshot,0,10,,cal
  1,snapshot,10,20,,cal
  2,snapshot,20,30,,cal

  """

// One sensor, whose snapshots share a calibration. The one moment falls in the last.
pub const one_cam = Sample {
  moments: "a,21,22\n",
  offsets: "cam,0\n",
  indexes: [("cam", cam_index)],
}

const abc_index = """
  file,kind,start,end,base,calibration
  a,snapshot,0,10,,
  b,snapshot,10,20,,
  c,snapshot,20,30,,

  """

// One sensor, whose snapshots need nothing else. The one moment falls in b.
pub const abc = Sample { moments: "m,12,13\n", offsets: "cam,0\n", indexes: [("cam", abc_index)] }

pub fn abc_by_readings(readings: Str, moments: Str) -> Sample {
  Sample { ..abc, moments, offsets: "", readings }
}

const drifting_index = """
  file,kind,start,end,base,calibration
  cal,calibration,90,90,,
  0,snapshot,90,100,,cal
  1,snapshot,100,140,,cal
  2,snapshot,140,145,,cal
  3,delta,145,150,2,
  4,snapshot,150,155,,cal
  5,snapshot,155,200,,cal
  6,snapshot,200,210,,cal

  """

// One sensor, whose clock is known by two readings. No moment is marked yet.
pub const drifting = Sample {
  readings: "cam,200,103,0.5\ncam,100,0,1\n",
  indexes: [("cam", drifting_index)],
}

pub const long_cam_index = """
  file,kind,start,end,base,calibration
  0.bin,snapshot,0,10,,
  1.bin,delta,10,20,0.bin,
  2.bin,snapshot,20,30,,
  3.bin,delta,30,40,2.bin,
  4.bin,snapshot,40,50,,
  5.bin,delta,50,60,4.bin,
  6.bin,snapshot,60,70,,
  7.bin,delta,70,80,6.bin,

  """

const short_lidar_index = """
  file,kind,start,end,base,calibration
  0.bin,snapshot,1000,1010,,
  1.bin,delta,1010,1020,0.bin,
  2.bin,snapshot,1020,1030,,
  3.bin,delta,1030,1040,2.bin,
  4.bin,snapshot,1040,1050,,
  5.bin,delta,1050,1060,4.bin,

  """

const short_thermal_index = """
  file,kind,start,end,base,calibration
  0.bin,snapshot,500,530,,
  1.bin,snapshot,530,560,,

  """

// Cam has an offset, lidar has readings and thermal has neither.
pub const three_sensors = Sample {
  moments: "victim,32,35\n",
  offsets: "cam,0\n",
  readings: "lidar,1000,0,0\nlidar,1030,31,0.5\nlidar,1060,60,0\n",
  indexes: [
    ("cam", long_cam_index),
    ("lidar", short_lidar_index),
    ("thermal", short_thermal_index),
  ],
}
