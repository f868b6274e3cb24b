import ./views/masthead { Masthead }
import ./views/scope { Scope }

view Page() {
  <div class="app dark">
    <Masthead/>
    <main>
      <Scope/>
    </main>
  </div>
}
