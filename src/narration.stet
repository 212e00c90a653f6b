// The running log of the morning, with a line for each event.
import ./dairy { Place, SiloState }
import ./evidence { Reading }
import ./lab { Event }
import ./morning { Level, Load, Minute, Morning, Sample, SiloId }

pub fn liters_text(liters: Int) -> Text { "{liters.with_commas()} L" }

pub fn level_text(level: Level) -> Text { "{level.text().without_trailing_zeros()} µg/kg" }

fn sample_name(sample: Sample, day: Morning) -> Text {
  match sample {
    :farm(id) => "farm {day.farms[id]}"
    :load(id) => "load {day.loads[id].name}"
    :silo(id) => "silo {day.silos[id].name}"
  }
}

fn sample_names(samples: [Sample], day: Morning) -> Text {
  samples.map(sample => sample_name(sample, day)).join(", ")
}

fn reading_text(reading: Reading) -> Text {
  match reading {
    :negative(level) | :undetected(level) => "below {level_text(level)}"
    :positive => "positive"
    :measured(level) => level_text(level)
  }
}

// Ends the unloading line of a load that went to a spare in place of its own silo.
pub fn instead_text(load: Load, into: SiloId, day: Morning) -> Text {
  if load.silo is some(own) and own != into { ", instead of {day.silos[own].name}" } else { "" }
}

fn move_text(load: Load, place: Place, day: Morning) -> Text {
  match place {
    :on_road => panic("no load goes back on the road")
    :waiting => "is in the yard with {liters_text(load.liters())}"
    :unloaded(_, silo) => "unloads into silo {day.silos[silo].name}{instead_text(load, silo, day)}"
    :rejected(_) => "is REJECTED"
  }
}

fn change_text(state: SiloState) -> Text {
  match state {
    :filling => panic("no silo is opened again")
    :sealed => "is sealed and sampled"
    :released(_) => "is RELEASED"
    :rejected(_) => "is REJECTED"
  }
}

pub fn line(event: Event, now: Minute, day: Morning) -> Text {
  text = match event {
    :moved(id, place) => "Load {day.loads[id].name} {move_text(day.loads[id], place, day)}"
    :silo_changed(id, state) => "Silo {day.silos[id].name} {change_text(state)}"
    :has_read(id, sample, reading) =>
      "  {day.analyzers[id].name} reads {sample_name(sample, day)}: {reading_text(reading)}"
    :control_passed(id, samples) =>
      "  {day.analyzers[id].name} passes its control, confirming {sample_names(samples, day)}"
    :control_failed(id, samples) =>
      "  {day.analyzers[id].name} FAILS its control, voiding {sample_names(samples, day)}"
    :repaired(id) => "  {day.analyzers[id].name} is repaired"
  }

  "{morning.clock_time(now)}  {text}\n"
}
