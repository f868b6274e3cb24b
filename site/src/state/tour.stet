// What's selected, and which findings Next and Previous go through.
import ./bench
import ./display
import ../rules/findings { Finding }
import ../rules/histogram { Bin, pulses_in }
import ../rules/sample { Ticks }
import ../rules/stops { Spot, finding_at, next_stop, previous_stop, spot_of, suspect_near }

pub table Route | label: Str | noun: Str {
  suspects      | "Suspects" | "suspect"
  runts         | "Runts"    | "runt"
  pulses        | "Pulses"   | "pulse"
}

pub var route = Route.suspects
var spot: Spot? = none

// The pulses are listed only because the capture opened with no suspects.
var lacks_suspects = false

// The bar of the histogram that the list of pulses is narrowed to.
pub var bin: Bin? = none

pub live selected = if @spot is some(place) { finding_at(bench.findings, place) } else { none }

live listed_pulses = if @bin is some(chosen) {
  pulses_in(chosen, bench.findings.pulses)
} else {
  bench.findings.pulses
}

pub live route_stops = stops_on(@route)
pub live position = if @selected is some(finding) { @route_stops.find(finding) } else { none }

task start_at_first_suspect { start_over() }

pub fn stops_on(wanted: Route) -> List<Finding> {
  match wanted {
    :suspects => bench.findings.suspects
    :runts => bench.findings.runts
    :pulses => @listed_pulses
  }
}

pub fn start_over() {
  @spot = none
  @bin = none
  @lacks_suspects = bench.findings.suspects.is_empty()
  @route = if @lacks_suspects { :pulses } else { :suspects }
  if @route is :suspects { next() }
}

pub fn choose_route(chosen: Route) {
  @route = chosen
  @lacks_suspects = false
}

// Once a limit makes some suspects, Next and Previous go to those. The screen stays where it is.
pub fn notice_suspects() {
  if @lacks_suspects and not bench.findings.suspects.is_empty() { choose_route(:suspects) }
}

// The first click goes to the bar's first pulse, and each further click to its next.
pub fn visit_bin(chosen: Bin) {
  if @bin != chosen { @spot = none }
  @bin = chosen
  choose_route(:pulses)
  next()
}

pub fn clear_bin() { @bin = none }

pub fn next() {
  if next_stop(@route_stops, @selected) is some(stop) { visit(stop) }
}

pub fn previous() {
  if previous_stop(@route_stops, @selected) is some(stop) { visit(stop) }
}

pub fn visit(finding: Finding) {
  @spot = spot_of(finding)
  display.frame(finding.start(), finding.end())
}

// A click on the screen selects what's there, and only zooms if that's too small to see.
pub fn pick(time: Ticks) {
  near = suspect_near(bench.findings, time, display.viewport)
  found = if near is none {
    finding_at(bench.findings, Spot { time, prefers_runt: true })
  } else {
    near
  }

  @spot = found.map(spot_of)
  if found is some(finding) and finding.end() - finding.start() < display.viewport.slack() {
    visit(finding)
  }
}
