// The switch between the two ways of judging, and under My limits the verdict and the fields.
import ../rules/judging { Tally, tally_of, verdict_on }
import ../rules/limits { Limit, Quantity, Refusal, Side }
import ../state/bench
import ../state/criteria { Way }
import ../state/session

table reason_for(refusal: Refusal, side: Side, is_time: Bool) -> Str {
  :unreadable | _    | true  => "not a time, such as 45 ns"
  :unreadable | _    | false => "not a percentage"
  :negative   | _    | _     => "it's negative"
  :crossed    | :min | _     => "it's above the Max"
  :crossed    | :max | _     => "it's below the Min"
}

pub view LimitsPanel() {
  <section id="limits" class="panel" aria-label="Judging">
    <header>
      <div role="status">
        if criteria.way is :by_limits {
          verdict = verdict_on(bench.findings)
          <strong id="verdict" class={verdict.name}>{verdict.label}</strong>
          if bench.are_levels_in_doubt {
            <p class="doubt">"The signal rests elsewhere too, so check the levels."</p>
          }
        } else {
          <h2>"Judging"</h2>
        }
      </div>
      <div class="segmented" role="group" aria-label="How to judge">
        for way in Way.all {
          <button
            class="small"
            aria-pressed={way == criteria.way}
            on.click={session.choose_way(way)}
          >
            {way.label}
          </button>
        }
      </div>
    </header>
    if criteria.way is :by_limits {
      <div class="sides" aria-hidden="true">
        for side in Side.all { <span>{side.label}</span> }
      </div>
      <div class="quantities">
        for quantity in Quantity.all { <QuantityFields quantity={quantity}/> }
        <p class="hint">"Type 45 ns, 1.2u, 2e-6 or 25%, and press Enter."</p>
      </div>
    }
  </section>
}

view QuantityFields(quantity: Quantity) {
  var refused: (Side, Refusal)? = none

  task forget_refusal {
    restart on criteria.in_force

    @refused = none
  }

  fn enter(side: Side, text: Str) {
    @refused = none
    session.enter_limit(quantity, side, text) catch refusal { @refused = (side, refusal) }
  }

  <div id="limit-{quantity.name}" class="quantity" class.max-only={not quantity.has_min}>
    <span class="name">{quantity.label}</span>
    if @refused is some((side, refusal)) {
      <p class="refusal danger {side.name}" role="alert">
        "{side.label} refused: {reason_for(refusal, side, quantity.is_time)}."
      </p>
    }
    for side in Side.all {
      if side is :min and not quantity.has_min { continue }
      <div class="field {side.name}">
        <input
          aria-label="{quantity.label} {side.label}"
          aria-describedby="tally-{quantity.name}-{side.name}"
          placeholder={if quantity.is_time { "s" } else { "%" }}
          autocomplete="off"
          autocapitalize="off"
          spellcheck="false"
          enterkeyhint="done"
          value={criteria.text_of(quantity, side)}
          on.change={enter(side, value)}
        />
        if criteria.entered.amount(quantity, side) is some(amount) {
          <LimitTally limit={Limit { quantity, side, amount }}/>
        }
      </div>
    }
  </div>
}

view LimitTally(limit: Limit) {
  live tally = bench.gauge.map(gauge => tally_of(limit, bench.analysis, gauge)) else Tally {}

  <small id="tally-{limit.quantity.name}-{limit.side.name}" class.odd={@tally.broke > 0}>
    "{@tally.broke.with_commas()} of {@tally.judged.with_commas()} broke it"
  </small>
}
