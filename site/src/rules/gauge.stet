// Gives the values that limits judge, in seconds or percent. A Share won't do, since it's rounded
// down, and an overshoot of 50.004% has to break a Max of 50%.
import ./capture { Rate }
import ./findings { Shape }
import ./levels { Levels }
import ./limits { Quantity }
import ./measures { measured }
import ./pulses { Pulse }

pub data Gauge { levels: Levels, rate: Rate }

// What each limit judges. Claims use this, so that a slip in `value` can't change them too.
pub spec fn Gauge.true_value(self, shape: Shape, quantity: Quantity) -> F64? {
  (low, high) = (Int(@levels.low), Int(@levels.high))
  (per_second, swing) = (1000.0 * @rate, F64(high - low))
  match (quantity, shape) {
    (:width, :pulse(it)) | (:gap_width, :gap(it)) => F64(try measured(it, :width)) / per_second
    (:period, :pulse(it)) => F64(try it.period) / per_second
    (:duty, :pulse(it)) => 100.0 * F64(try measured(it, :width)) / F64(try it.period)
    (:rise, :pulse(it)) => F64(try measured(it, :rise)) / per_second
    (:fall, :pulse(it)) => F64(try measured(it, :fall)) / per_second
    (:overshoot, :pulse(it) | :gap(it)) if it.leading.edge.direction is :rising =>
      100.0 * F64(max(0, it.peak - high)) / swing
    (:undershoot, :pulse(it) | :gap(it)) if it.leading.edge.direction is :falling =>
      100.0 * F64(max(0, low - it.peak)) / swing
    (:runt_size, :runt(it)) => 100.0 * F64(it.peak - low) / swing
    (:runt_size, :dip(it)) => 100.0 * F64(high - it.peak) / swing
    else => none
  }
}

// Returns none if a limit on this quantity doesn't judge the shape.
pub fn Gauge.value(self, shape: Shape, quantity: Quantity) -> F64? {
  claim identical(result, @true_value(shape, quantity))

  match shape {
    :pulse(pulse) => match quantity {
      :width => @rate.seconds(pulse.width())
      :period => @rate.seconds(try pulse.period)
      :duty => pulse.duty_percent()
      :rise => @rate.seconds(try pulse.rise_time())
      :fall => @rate.seconds(try pulse.fall_time())
      else => @past_level(pulse, quantity)
    }
    :gap(gap) => if quantity is :gap_width {
      @rate.seconds(gap.width())
    } else {
      @past_level(gap, quantity)
    }
    :runt(runt) if quantity is :runt_size => @percent(Int(runt.peak) - @levels.low)
    :dip(dip) if quantity is :runt_size => @percent(Int(@levels.high) - dip.peak)
    :runt(_) | :dip(_) => none
  }
}

fn Gauge.past_level(self, pulse: Pulse, quantity: Quantity) -> F64? {
  match (quantity, pulse.polarity()) {
    (:overshoot, :high) => @percent(max(0, Int(pulse.peak) - @levels.high))
    (:undershoot, :low) => @percent(max(0, Int(@levels.low) - pulse.peak))
    else => none
  }
}

fn Gauge.percent(self, microvolts: Int) -> F64 { 100.0 * F64(microvolts) / F64(@levels.swing()) }
