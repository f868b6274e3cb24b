// Simulates a board that misbehaves once in a while.
import math { tau }
import random
import ./capture { Capture, Rate }
import ./sample { Sample, from_volts }

pub table Pattern | label: Str            | volts: F64 | rate: Rate {
  clock           | "3.3 V clock"         | 3.3        | 500e6
  serial          | "5 V serial data"     | 5.0        | 20e6
  motor           | "12 V motor drive"    | 12.0       | 16e6
  strobe          | "1.8 V sparse strobe" | 1.8        | 1e9
}

pub type Fault = runt | narrow | wide | slow | ringing | spike | dip | missing

const fault_rotation: List<Fault> = [
  :runt, :narrow, :ringing, :runt, :slow, :spike, :wide, :dip, :runt, :missing,
]

// `noise` is a standard deviation, in thousandths of the swing.
pub data Recipe {
  pattern: Pattern = :clock,
  size: Size = 1_000_000,
  faults: Size = 10,
  noise: Size = 8,
  seed: Int = 1,
} where size >= 2

// How many samples the signal spends low, and then high.
data Cycle { low: Int, high: Int, fault: Fault? = none }

// For `size` samples the driver pulls the line toward `level`, where 0 is low and 1 is high. The
// line answers as a damped spring does, which gives edges their slope and their ringing.
data Drive { level: F64, size: Int, speed: F64 = 0.13, damping: F64 = 0.6, spike: F64 = 0.0 }

pub fn generate(recipe: Recipe) -> Capture {
  var rng = random.new(recipe.seed)
  var cycles = plan_cycles(recipe, edit rng)
  plant_faults(edit cycles, recipe.faults, edit rng)
  samples = simulate_line(cycles.flat_map(drives_for), recipe, edit rng)
  Capture { name: "Generated {recipe.pattern.label}", samples, rate: recipe.pattern.rate }
}

fn plan_cycles(recipe: Recipe, edit rng: random.Rng) -> List<Cycle> {
  var cycles = List<Cycle>(), planned = 0
  while planned < recipe.size {
    jitter = (2.0 * rng.normal()).round().to_int_clamped()
    sweep = (160.0 * (tau * F64(cycles.size) / 125.0).sin()).to_int_clamped()
    cycle = match recipe.pattern {
      :clock => Cycle { low: 250 - jitter, high: 250 + jitter }
      :serial => Cycle { low: 174 * rng.between(1, 4), high: 174 * rng.between(1, 4) + jitter }
      :motor => Cycle { low: 400 - sweep - jitter, high: 400 + sweep + jitter }
      :strobe => Cycle { low: rng.between(4800, 5200), high: 160 + jitter }
    }

    planned += cycle.low + cycle.high
    cycles.push(cycle)
  }

  cycles
}

// Each fault gets a stretch of the capture to itself, with good cycles on both sides. So a short
// capture may have fewer than were asked for.
fn plant_faults(edit cycles: List<Cycle>, wanted: Size, edit rng: random.Rng) {
  count = min(wanted, cycles.size / 8)
  var faults = List.filled_by(count, i => fault_rotation[i % fault_rotation.size])
  rng.shuffle(edit faults)
  for i, fault in faults {
    stretch = cycles.size / count
    cycles[i * stretch + rng.between(2, stretch - 3)].fault = fault
  }
}

fn drives_for(cycle: Cycle) -> List<Drive> {
  low = Drive { level: 0.0, size: cycle.low }
  high = Drive { level: 1.0, size: cycle.high }
  fault = cycle.fault else return [low, high]

  // Tying this to the jitter makes each runt a different height.
  part_way = 0.38 + 0.07 * F64(cycle.high % 5)
  third = Drive { ..high, size: cycle.high / 3 }
  match fault {
    :runt => [
      low,
      Drive { ..third, level: part_way, damping: 1.1 },
      Drive { ..low, size: cycle.high - third.size },
    ]
    :narrow => [low, Drive { ..high, size: 70 }, Drive { ..low, size: cycle.high - 70 }]
    :wide => [low, Drive { ..high, size: cycle.high + 90 }]
    :slow => [low, Drive { ..high, speed: 0.055, damping: 0.95 }]
    :ringing => [low, Drive { ..high, damping: 0.27 }]
    :spike => [Drive { ..low, spike: 1.5 }, high]
    :dip => [
      low,
      third,
      Drive { level: part_way, size: 30, speed: 0.2, damping: 1.0 },
      Drive { ..high, size: cycle.high - third.size - 30 },
    ]
    :missing => [Drive { ..low, size: cycle.low + cycle.high }]
  }
}

fn simulate_line(drives: [Drive], recipe: Recipe, edit rng: random.Rng) -> List<Sample> {
  // A million fresh draws would keep a browser waiting, so each drive replays part of one table.
  noise = List.filled_by(8191, _ => rng.normal() * F64(recipe.noise) / 1000.0)
  volts = recipe.pattern.volts
  var samples = List<Sample>(), level = 0.0, slope = 0.0
  for drive in drives {
    offset = rng.below(noise.size)
    for at in 0..min(drive.size, recipe.size - samples.size) {
      slope += drive.speed * (drive.speed * (drive.level - level) - 2.0 * drive.damping * slope)
      level += slope
      spike = if at == drive.size / 2 { drive.spike } else { 0.0 }
      reading = volts * (level + spike + noise[(offset + at) % noise.size])
      samples.push(from_volts(reading) else panic("a simulated line stays near its levels"))
    }
  }

  samples
}
