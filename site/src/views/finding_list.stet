// The suspects, the runts and the pulses, each in a table whose rows can be visited.
import fields
import icons { Icon }
import extra/data_table
import widgets/tabs
import ../rules/findings { Finding }
import ../rules/outliers { fewest_to_judge }
import ../rules/plot { Plot, Scale, columns_in, plot_height, plot_width }
import ../rules/report { report }
import ../rules/sample { Ticks }
import ../rules/wording { evidence_for, title_of }
import ../state/bench
import ../state/criteria { Way }
import ../state/display
import ../state/signal
import ../state/tour { Route }

// `place` is the finding's position among the tour's stops.
data Entry { place: Int, title: Text, start: Ticks }
Entry is fields.Fields

const columns = [
  data_table.column("title", "What"),
  data_table.column("start", "At", width: 84, numeric: true),
]

table empty_message(route: Route, way: Way, has_too_few: Bool) -> Str {
  :suspects | :automatic | true  => "Nothing stands out. It takes at least eight pulses to tell what's usual."
  :suspects | :automatic | false => "Nothing stands out."
  :suspects | :by_limits | _     => "Nothing breaks your limits."
  :runts    | _          | _     => "No runts were found with this dead band."
  :pulses   | _          | _     => "There are no whole pulses here."
}

pub view FindingList() {
  <section id="findings" class="panel" aria-label="Findings">
    <tabs.Tabs
      id="routes"
      aria-label="What to list"
      items={Route.all}
      selected={tour.route}
      on.select={tour.choose_route(value)}
    >
      view label(route) {
        "{route.label} "
        <span class="count {route.name}">{tour.stops_on(route).size.with_commas()}</span>
      }
    </tabs.Tabs>
    <button
      class="ghost icon small download"
      aria-label="Download this list"
      data-tip="Download this list as CSV"
      disabled={tour.route_stops.is_empty()}
      on.click={download_list()}
    >
      <Icon name={icons.download}/>
    </button>
    <tabs.Panel id="routes" class="rows">
      if tour.route is :pulses and tour.bin is some(bin) {
        <p class="note hint">
          <span>{bench.bin_text(bin)}</span>
          <button class="link" on.click={tour.clear_bin()}>"Show all pulses"</button>
        </p>
      }
      if tour.route is :runts and not tour.route_stops.is_empty() {
        <p class="note hint">
          "A runt enters the dead band and falls back. If these are only noise, raise the band's bottom."
        </p>
      }
      <FindingTable key={tour.route.name}/>
    </tabs.Panel>
  </section>
}

fn download_list() {
  text = report(tour.route_stops, signal.shown, bench.gauge else return)
  Files.download(Files.from_bytes("{tour.route.name}.csv", "text/csv", text))
}

view FindingTable() {
  live entries = entries_for(tour.route_stops)
  live table = data_table.table(
    @entries,
    entry => "{entry.place}",
    columns,
    default_sort: "start",
    is_paged: false,
  )

  task follow_selection {
    restart on tour.position

    // Where the list is below the screen, revealing a row would scroll the trace out of view.
    is_beside = if criteria.way is :by_limits {
      Window.matches_media("(min-width: 1240px)")
    } else {
      Window.matches_media("(min-width: 860px)")
    }

    if not is_beside { return }
    if tour.position is some(place) { Window.reveal_row("finding-rows", "{place}") }
  }

  <data_table.Table
    id="finding-rows"
    class="readings"
    table={@table}
    label={tour.route.label}
    empty={empty_message(tour.route, criteria.way, bench.analysis.pulses.size < fewest_to_judge)}
    cards={false}
  >
    view cell(entry, field) {
      if field == "start" {
        {bench.time_text(entry.start)}
      } else if tour.route_stops.get(entry.place) is some(finding) {
        <FindingButton finding={finding} is_current={tour.position == entry.place}/>
      }
    }
  </data_table.Table>
}

fn entries_for(stops: [Finding]) -> List<Entry> {
  List.filled_by(stops.size, place => Entry {
    place,
    title: title_of(stops[place]),
    start: stops[place].start(),
  })
}

view FindingButton(finding: Finding, is_current: Bool) {
  levels = bench.levels else return

  <button
    class="plain row-link finding"
    class.odd={finding.is_suspect()}
    class.runt={finding.is_runt_or_dip()}
    aria-current={if is_current { some("true") } else { none }}
    on.click={tour.visit(finding)}
  >
    <Thumbnail finding={finding}/>
    <span>
      <strong>{title_of(finding)}</strong>" "
      if bench.breaches(finding).first() is some(breach) {
        <small class="breach">{breach}</small>
      } else {
        <small>{evidence_for(finding, signal.shown, levels)}</small>
      }
    </span>
  </button>
}

view Thumbnail(finding: Finding) {
  (start, end) = (finding.start(), finding.end())
  viewport = bench.whole_view.framing(start, end, display.margin_around(start, end) / 6)
  drawn = columns_in(signal.shown.samples, viewport, count: 64)
  plot = Plot {
    viewport,
    scale: Scale.covering(drawn, display.voltage_range.0, display.voltage_range.1),
  }

  <svg
    class="stretched"
    viewBox="0 0 {plot_width} {plot_height}"
    preserveAspectRatio="none"
    aria-hidden="true"
  >
    <path class="trace" d={plot.outline(drawn)}/>
  </svg>
}
