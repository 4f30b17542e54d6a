// The spare watts, and a bar that shows what's using the rest.
import ../../../share/words
import ../../../src/board { Row }
import ../../../src/generator { Load }
import ./clocks { seconds_until }
import ./rows { is_on }

pub view Gauge(load: Load, rows: List<Row>, now: Moment) {
  live held = load.drawn - load.running
  live spare = load.limit - load.drawn
  live is_over = @spare < 0

  <section class="card stack gauge" class.over={@is_over} aria-label="Generator">
    <h2 class="eyebrow">
      if @is_over { "Generator overloaded" } else { "Generator" }
    </h2>
    <p class="headline">
      <strong>{words.watts(@spare.abs())}</strong>
      if @is_over { " over the limit" } else { " spare" }
    </p>
    <div class="bar" aria-hidden="true">
      for row in rows if is_on(row) {
        <span class="running" data-tip={row.name} style.width="{share(load, row.running)}%"></span>
      }
      if @held > 0 {
        <span class="held" style.width="{share(load, @held)}%"></span>
      }
      if @is_over {
        <span class="excess" style.width="{share(load, -@spare)}%"></span>
      }
    </div>
    <dl class="legend">
      <div><dt class="running">"Running"</dt><dd>{words.watts(load.running)}</dd></div>
      <div><dt class="held">"Held for surges"</dt><dd>{words.watts(@held)}</dd></div>
      <div><dt>"Limit"</dt><dd>{words.watts(load.limit)}</dd></div>
    </dl>
    // The guide has moved on by the time that a technician reaches for the breaker.
    for row in rows {
      if row.status is :starting(until) {
        <p class="starting">
          <span class="status warning"><strong>"{row.name} is starting"</strong></span>
          <small>"{row.switched_by else ""}, {seconds_until(until, now)} s"</small>
        </p>
      }
    }
  </section>
}

// The percentage of the bar that these watts fill. The bar is the limit, unless more is drawn.
fn share(load: Load, watts: Int) -> F64 { F64(watts) * 100.0 / F64(max(load.limit, load.drawn)) }
