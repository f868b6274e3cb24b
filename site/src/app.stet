import ./state/importing
import ./views/import_dialog { ImportDialog, hold_first }
import ./views/masthead { Masthead }
import ./views/scope { Scope }

view Page() {
  <div class="app dark" on.paste={take_paste(event)} on.drop={hold_first(event.files)}>
    <Masthead/>
    <main>
      <Scope/>
    </main>
    if importing.is_open { <ImportDialog/> }
  </div>
}

fn take_paste(event: TextEvent) {
  if not event.in_text_field and not event.text.is_blank() { importing.hold_text(event.text) }
}
