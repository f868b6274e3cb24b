// Picks the suspects by a person's own limits, in place of the guesses in findings.stet.
import ./analysis { Analysis }
import ./findings { Finding, Findings, Shape, in_order }
import ./gauge { Gauge }
import ./limits { Limit }
import ./oddities { Oddity }

spec fn breaks(shape: Shape, limit: Limit, gauge: Gauge) -> Bool {
  gauge.true_value(shape, limit.quantity) is some(value) and limit.is_broken_by(value)
}

// The rule for being a suspect. It looks at nothing but the shape itself.
spec fn is_faulty(shape: Shape, limits: [Limit], gauge: Gauge) -> Bool {
  limits.any(limit => breaks(shape, limit, gauge)) or match shape {
    :pulse(pulse) | :gap(pulse) => pulse.reach < 9000
    :runt(_) | :dip(_) => limits.all(limit => limit.quantity != :runt_size)
  }
}

// These are all whole, since the analysis has nothing that's cut off.
spec fn shapes_in(analysis: Analysis) -> [Shape] {
  analysis.pulses.map(it => Shape.pulse(it))
    + analysis.gaps.map(it => Shape.gap(it))
    + analysis.runts.map(it => Shape.runt(it))
    + analysis.dips.map(it => Shape.dip(it))
}

fn shapes_of(analysis: Analysis) -> List<Shape> {
  claim result == shapes_in(analysis)

  var shapes = analysis.pulses.map(pulse => Shape.pulse(pulse))
  shapes.append(analysis.gaps.map(gap => Shape.gap(gap)))
  shapes.append(analysis.runts.map(runt => Shape.runt(runt)))
  shapes.append(analysis.dips.map(dip => Shape.dip(dip)))
  shapes
}

pub fn broken_by(shape: Shape, limits: [Limit], gauge: Gauge) -> List<Limit> {
  claim result == limits.filter(limit => breaks(shape, limit, gauge))

  limits.filter(
    limit => gauge.value(shape, limit.quantity) is some(value) and limit.is_broken_by(value)
  )
}

pub fn judge_by_limits(analysis: Analysis, limits: [Limit], gauge: Gauge) -> Findings {
  // Whatever is faulty is a suspect exactly once, and nothing else is.
  claim every shape: Shape {
    result.suspects.count(it => it.shape == shape)
      == if is_faulty(shape, limits, gauge) {
        shapes_in(analysis).count(it => it == shape)
      } else {
        0
      }
  }

  claim every i in 1..result.suspects.size {
    result.suspects[i - 1].beginning() <= result.suspects[i].beginning()
  }

  // No limit changes what's in the other lists.
  claim result.pulses.map(it => it.shape) == analysis.pulses.map(it => Shape.pulse(it))
  claim result.runts.map(it => it.shape) == analysis.runts.map(it => Shape.runt(it))

  all = shapes_of(analysis).map(shape => finding_for(shape, limits, gauge))
  first_runt = analysis.pulses.size + analysis.gaps.size
  Findings {
    pulses: all[..analysis.pulses.size],
    runts: all[first_runt..first_runt + analysis.runts.size],
    suspects: suspects_among(all),
  }
}

fn suspects_among(findings: [Finding]) -> List<Finding> {
  claim every shape: Shape {
    result.count(it => it.shape == shape)
      == findings.count(it => it.is_suspect() and it.shape == shape)
  }

  claim every i in 1..result.size { result[i - 1].beginning() <= result[i].beginning() }

  in_order(findings.filter(finding => finding.is_suspect()))
}

fn finding_for(shape: Shape, limits: [Limit], gauge: Gauge) -> Finding {
  claim result.shape == shape and result.is_suspect() == is_faulty(shape, limits, gauge)

  broken = broken_by(shape, limits, gauge)
  match shape {
    :pulse(pulse) | :gap(pulse) => {
      // Weakness comes last, since a suspect is named for the first limit that it broke.
      var oddities = broken.filter_map(limit => oddity_for(limit))
      if pulse.is_weak() { oddities.push(:weak) }
      Finding { shape, oddities }
    }
    :runt(_) | :dip(_) => Finding {
      shape,
      is_allowed: broken.is_empty() and limits.any(limit => limit.quantity == :runt_size),
    }
  }
}

fn oddity_for(limit: Limit) -> Oddity? {
  measure = try limit.quantity.measure()
  if limit.side is :min { Oddity.under(measure) } else { Oddity.over(measure) }
}

// Each limit is still there, with a Min that's no lower or a Max that's no higher.
spec fn are_tightened(before: [Limit], after: [Limit]) -> Bool {
  every loose in before {
    any tight in after {
      tight.quantity == loose.quantity
        and tight.side == loose.side
        and if loose.side is :min {
          tight.amount >= loose.amount
        } else {
          tight.amount <= loose.amount
        }
    }
  }
}

// Raising a Min or lowering a Max never removes a suspect. Nor does adding a limit, except for a
// first Max for Runt size, which lets the smaller runts off.
pub proof fn tightening_keeps_suspects(
  shape: Shape,
  before: [Limit],
  after: [Limit],
  gauge: Gauge,
) {
  require are_tightened(before, after)
  require if after.any(it => it.quantity == :runt_size) {
    before.any(it => it.quantity == :runt_size)
  }

  claim if is_faulty(shape, before, gauge) { is_faulty(shape, after, gauge) }
}

pub data Tally { broke: Int = 0, judged: Int = 0 }

pub fn tally_of(limit: Limit, analysis: Analysis, gauge: Gauge) -> Tally {
  spec shapes = shapes_in(analysis)
  claim result.broke == shapes.count(shape => breaks(shape, limit, gauge))
  claim result.judged == shapes.count(shape => gauge.true_value(shape, limit.quantity) is not none)

  var broke = 0, judged = 0
  for shape in shapes_of(analysis) {
    value = gauge.value(shape, limit.quantity) else continue
    judged += 1
    if limit.is_broken_by(value) { broke += 1 }
  }

  Tally { broke, judged }
}

pub table Verdict | label: Str {
  passed          | "Pass"
  failed          | "Fail"
  nothing         | "Nothing to judge"
}

pub fn verdict_on(findings: Findings) -> Verdict {
  claim (result is :failed) == (findings.suspects.size > 0)
  claim (result is :passed) == (findings.suspects.size == 0 and findings.pulses.size > 0)

  if not findings.suspects.is_empty() { return :failed }
  if findings.pulses.is_empty() { :nothing } else { :passed }
}
