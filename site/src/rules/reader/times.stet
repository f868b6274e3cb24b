// Checks that a table's times rise in even steps, and gives their rate.
import ./reading { ReadError }

data Stamp { line: Int, time: F64 }

pub type Times { stamps: List<Stamp> }

pub fn Times.new() -> Times { Times { stamps: [] } }

pub fn Times.add(edit self, time: F64, line: Int) {
  if not time.is_finite() or not @is_in_step(time) { fail ReadError.uneven_times(line) }
  @stamps.push(Stamp { line, time })
}

// Instruments round their times, so this lets a step be off by nearly half, which still catches a
// missing row.
fn Times.is_in_step(self, time: F64) -> Bool {
  step = time - (@stamps.last()?.time else return true)
  step > 0.0 and (@stamps.size == 1 or step.is_near(@mean_step(), 0.45 * @mean_step()))
}

fn Times.mean_step(self) -> F64 {
  steps = @stamps.size - 1
  (@stamps[steps].time - @stamps[0].time) / F64(steps)
}

// Steps that are each nearly right can add up. So this refuses the line by which some stretch of
// the capture would be measured wrongly, by more than a sample and 1%.
pub fn Times.rate(self) -> F64 {
  if @stamps.size < 2 { fail ReadError.too_few }
  step = @mean_step()
  var ahead = 0.0, behind = 0.0
  for i in 1..@stamps.size {
    gained = (@stamps[i].time - @stamps[i - 1].time) / step - 1.0
    ahead = max(0.0, ahead + gained - 0.01)
    behind = max(0.0, behind - gained - 0.01)
    if max(ahead, behind) > 1.0 { fail ReadError.uneven_times(@stamps[i].line) }
  }

  1.0 / step
}
