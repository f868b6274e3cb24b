// Picks the suspects by a person's own limits, in place of the guesses in findings.stet.
import ./analysis { Analysis }
import ./findings { Finding, Findings, Shape, in_order }
import ./gauge { Gauge }
import ./limits { Limit }
import ./oddities { Oddity }

spec fn breaks(shape: Shape, limit: Limit, gauge: Gauge) -> Bool {
  gauge.true_value(shape, limit.quantity) is some(value) and limit.is_broken_by(value)
}

// The rule for being a suspect. It looks at nothing but the shape itself.
spec fn is_faulty(shape: Shape, limits: [Limit], gauge: Gauge) -> Bool {
  limits.any(limit => breaks(shape, limit, gauge)) or match shape {
    :pulse(pulse) | :gap(pulse) => pulse.reach < 9000
    :runt(_) | :dip(_) => limits.all(limit => limit.quantity != :runt_size)
  }
}

// These are all whole, since the analysis has nothing that's cut off.
spec fn shapes_in(analysis: Analysis) -> [Shape] {
  analysis.pulses.map(it => Shape.pulse(it))
    + analysis.gaps.map(it => Shape.gap(it))
    + analysis.runts.map(it => Shape.runt(it))
    + analysis.dips.map(it => Shape.dip(it))
}

pub fn broken_by(shape: Shape, limits: [Limit], gauge: Gauge) -> List<Limit> {
  claim result == limits.filter(limit => breaks(shape, limit, gauge))

  limits.filter(
    limit => gauge.value(shape, limit.quantity) is some(value) and limit.is_broken_by(value)
  )
}

pub fn judge(analysis: Analysis, limits: [Limit], gauge: Gauge) -> Findings {
  // Whatever is faulty is a suspect exactly once, and nothing else is.
  claim is_permutation(
    result.suspects.map(it => it.shape),
    shapes_in(analysis).filter(shape => is_faulty(shape, limits, gauge)),
  )

  claim every i in 1..result.suspects.size {
    result.suspects[i - 1].beginning() <= result.suspects[i].beginning()
  }

  // No limit changes what's in the other lists.
  claim result.pulses.map(it => it.shape) == analysis.pulses.map(it => Shape.pulse(it))
  claim result.runts.map(it => it.shape) == analysis.runts.map(it => Shape.runt(it))

  pulses = analysis.pulses.map(pulse => finding_for(:pulse(pulse), limits, gauge))
  gaps = analysis.gaps.map(gap => finding_for(:gap(gap), limits, gauge))
  runts = analysis.runts.map(runt => finding_for(:runt(runt), limits, gauge))
  dips = analysis.dips.map(dip => finding_for(:dip(dip), limits, gauge))
  suspects = in_order((pulses + gaps + runts + dips).filter(finding => finding.is_suspect()))
  Findings { pulses, runts, suspects }
}

fn finding_for(shape: Shape, limits: [Limit], gauge: Gauge) -> Finding {
  claim result.shape == shape and result.is_suspect() == is_faulty(shape, limits, gauge)

  broken = broken_by(shape, limits, gauge)
  match shape {
    :pulse(pulse) | :gap(pulse) => {
      // Weakness comes last, since a suspect is named for the first limit that it broke.
      var oddities = broken.filter_map(limit => oddity_for(limit))
      if pulse.is_weak() { oddities.push(:weak) }
      Finding { shape, oddities }
    }
    :runt(_) | :dip(_) => Finding {
      shape,
      is_allowed: broken.is_empty() and limits.any(limit => limit.quantity == :runt_size),
    }
  }
}

fn oddity_for(limit: Limit) -> Oddity? {
  measure = try limit.quantity.measure()
  if limit.side is :min { Oddity.under(measure) } else { Oddity.over(measure) }
}

// Each limit is still there, with a Min that's no lower or a Max that's no higher.
spec fn are_tightened(before: [Limit], after: [Limit]) -> Bool {
  every loose in before {
    any tight in after {
      tight.quantity == loose.quantity
        and tight.side == loose.side
        and if loose.side is :min {
          tight.amount >= loose.amount
        } else {
          tight.amount <= loose.amount
        }
    }
  }
}

// Raising a Min or lowering a Max never removes a suspect. Nor does adding a limit, except for a
// first Max for Runt size, which lets the smaller runts off.
pub proof fn tightening_keeps_suspects(
  shape: Shape,
  before: [Limit],
  after: [Limit],
  gauge: Gauge,
) {
  require are_tightened(before, after)
  require if after.any(it => it.quantity == :runt_size) {
    before.any(it => it.quantity == :runt_size)
  }

  claim if is_faulty(shape, before, gauge) { is_faulty(shape, after, gauge) }
}

pub data Tally { broke: Int = 0, judged: Int = 0 }

pub fn tally_of(limit: Limit, analysis: Analysis, gauge: Gauge) -> Tally {
  spec shapes = shapes_in(analysis)
  claim result.broke == shapes.count(shape => breaks(shape, limit, gauge))
  claim result.judged == shapes.count(shape => gauge.true_value(shape, limit.quantity) is not none)

  quantity = limit.quantity
  values = analysis.pulses.filter_map(pulse => gauge.value(:pulse(pulse), quantity))
    + analysis.gaps.filter_map(gap => gauge.value(:gap(gap), quantity))
    + analysis.runts.filter_map(runt => gauge.value(:runt(runt), quantity))
    + analysis.dips.filter_map(dip => gauge.value(:dip(dip), quantity))
  Tally { broke: values.count(value => limit.is_broken_by(value)), judged: values.size }
}

pub table Verdict | label: Str {
  passed          | "Pass"
  failed          | "Fail"
  nothing         | "Nothing to judge"
}

pub fn verdict_on(findings: Findings) -> Verdict {
  claim (result is :failed) == (findings.suspects.size > 0)
  claim (result is :passed) == (findings.suspects.size == 0 and findings.pulses.size > 0)

  if not findings.suspects.is_empty() { return :failed }
  if findings.pulses.is_empty() { :nothing } else { :passed }
}
