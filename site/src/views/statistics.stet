import fields
import extra/data_table
import ../rules/measures { Measure, Summary, frequency_text, statistics_of }
import ../rules/pulses { Polarity }
import ../state/bench
import ../state/session
import ../state/signal
import ../state/tour

data Line { measure: Measure, label: Text, least: Text, median: Text, most: Text, deviation: Text }
Line is fields.Fields

const columns = [
  data_table.column("label", "Measure", sortable: false),
  data_table.column("selected", "Selected", numeric: true, has_data: false),
  data_table.column("least", "Min", sortable: false, numeric: true),
  data_table.column("median", "Median", sortable: false, numeric: true),
  data_table.column("most", "Max", sortable: false, numeric: true),
  data_table.column("deviation", "Std dev", sortable: false, numeric: true),
]

live summaries = Measure.all.map(measure => statistics_of(bench.analysis, measure))

fn summary_of(measure: Measure) -> Summary? { @summaries[Int(measure)] }

fn line_for(measure: Measure) -> Line {
  summary = summary_of(measure)
  Line {
    measure,
    label: measure.label(bench.polarity),
    least: measure.show(summary?.least, signal.shown),
    median: measure.show(summary?.median, signal.shown),
    most: measure.show(summary?.most, signal.shown),
    deviation: measure.show_deviation(summary?.deviation, signal.shown),
  }
}

pub view Statistics() {
  live lines = Measure.all.map(measure => line_for(measure))
  live table = data_table.table(@lines, line => line.label, columns)
  live cut_off = bench.analysis.cut_off_count(bench.polarity)

  <section id="statistics" class="panel">
    <header>
      <h2>"Statistics"</h2>
      <p id="frequency" class="hint">
        "Frequency " <b>{frequency_text(summary_of(:period)?.median, signal.shown)}</b>
      </p>
      <div class="segmented" role="group" aria-label="Which pulses to measure">
        for polarity in Polarity.all {
          <button
            class="small"
            aria-pressed={polarity == bench.polarity}
            on.click={session.choose_polarity(polarity)}
          >
            if polarity is :high { "High pulses" } else { "Low pulses" }
          </button>
        }
      </div>
    </header>
    <data_table.Table class="readings" table={@table} label="Statistics" cards={false}>
      view cell(line, field) {
        if field == "selected" {
          <SelectedValue measure={line.measure}/>
        } else {
          {@table.cell_text(line, field)}
        }
      }
    </data_table.Table>
    <p id="counts" class="hint">
      "{bench.analysis.transitions.size.with_noun("edge", "edges")} and "
      "{bench.analysis.pulses.size.with_noun("whole pulse", "whole pulses")}."
      if @cut_off > 0 { " Left out: {@cut_off} cut off by the capture." }
    </p>
  </section>
}

view SelectedValue(measure: Measure) {
  if tour.selected is some(finding) and finding.shape is :pulse(pulse) {
    <strong class="selected" class.odd={finding.is_odd_in(measure)}>
      {measure.show(measure.value_of(pulse), signal.shown)}
    </strong>
  } else {
    <span class="selected">"–"</span>
  }
}
