// A trial that has been read and planned.
import ./clock { Span }
import ./moments { Mark }
import ./sensor { Sensor }
import ./warnings { Doubt, Notice }

pub type Trial {
  pub readonly marks: List<Mark>,
  pub readonly windows: List<Span>,
  pub readonly sensors: List<Sensor>,
  pub readonly notices: List<Notice>,
  pub readonly loading_doubts: List<Doubt>,  // `doubts.find` adds those about the plan.
  pub readonly chosen: Text?,  // The name of the one sensor to trim, or none to trim them all.
}
  claim @windows == @marks.map(mark => mark.window)
  claim every sensor in @sensors { sensor.is_planned_for(@windows) }
  claim if @chosen is some(name) {
    any sensor in @sensors { sensor.name == name }
  }

pub fn Trial.new(
  take marks: List<Mark>,
  take sensors: List<Sensor>,
  take notices: List<Notice>,
  take loading_doubts: List<Doubt>,
  chosen: Str?,
) -> Trial {
  proved require every sensor in sensors { sensor.is_planned_for(marks.map(mark => mark.window)) }
  proved require if chosen is some(name) {
    any sensor in sensors { sensor.name == name }
  }

  windows = marks.map(mark => mark.window)
  Trial { marks, windows, sensors, notices, loading_doubts, chosen }
}

pub fn Trial.is_trimming(self, sensor: Sensor) -> Bool { @chosen is none or @chosen == sensor.name }

pub fn Trial.sensors_to_trim(self) -> [Sensor] {
  if @chosen is none { return @sensors }
  at = @sensors.find_where(sensor => @is_trimming(sensor)) else panic("the trial has the sensor")
  @sensors[at..at + 1]
}

// Whether every kept chunk was found, isn't empty and won't be left in the discard folder, no
// unlisted file was found, and loading raised no doubt.
pub spec fn Trial.is_accounted_for(self) -> Bool {
  @loading_doubts.is_empty() and every sensor in @sensors {
    sensor.unlisted.is_empty() and every at, fate in sensor.fates {
      fate == :unneeded
        or (sensor.stored[at].place != :nowhere
          and sensor.stored[at].bytes != 0
          and (sensor.stored[at].place != :discard_folder or @is_trimming(sensor)))
    }
  }
}
