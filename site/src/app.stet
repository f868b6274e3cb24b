import widgets/shortcuts
import widgets/tooltips
import ./state/commands
import ./state/criteria
import ./state/importing
import ./views/finding_list { FindingList }
import ./views/histogram_panel { HistogramPanel }
import ./views/import_dialog { ImportDialog }
import ./views/levels_panel { LevelsPanel }
import ./views/limits_panel { LimitsPanel }
import ./views/masthead { Masthead }
import ./views/scope { Scope }
import ./views/statistics { Statistics }

view Page() {
  var listener = shortcuts.Listener()

  <div
    class="app dark"
    on.keydown={
      if @listener.press(event, commands.heard) is some(command) { commands.run(command) }
    }
    on.paste={take_paste(event)}
    on.drop={importing.hold_first(event.files)}
  >
    <Masthead/>
    <main class.by-limits={criteria.way is :by_limits}>
      <Scope/>
      <LimitsPanel/>
      <FindingList/>
      <div class="instruments">
        <HistogramPanel/>
        <Statistics/>
        <LevelsPanel/>
      </div>
    </main>
    if importing.is_open { <ImportDialog/> }
    <tooltips.Tooltips/>
  </div>
}

fn take_paste(event: TextEvent) {
  if not event.in_text_field and not event.text.is_blank() { importing.hold_text(event.text) }
}
