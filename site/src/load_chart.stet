// The running load and the limit through one blackout, each as a line that moves in steps.
import locale
import ../../share/words
import ../../src/log { Line, Report }

const width = 1_000
const height = 200

pub view LoadChart(report: Report) {
  live top = report.lines.map(line => max(line.running, line.limit)).max() else 1
  live load = steps(report, @top, line => line.running)

  <figure class="load-chart">
    <figcaption class="row">
      <span class="status primary">"Running load"</span>
      <span class="status danger">"Limit"</span>
    </figcaption>
    <div class="axis up"><span>{words.watts(@top)}</span><span>"0 W"</span></div>
    <svg
      viewBox="0 0 {width} {height}"
      preserveAspectRatio="none"
      role="img"
      aria-label="The generator's load over time, which the table below lists"
    >
      <path class="area" d="{@load} V{height}"/>
      <path class="load" d="{@load}"/>
      <path class="limit" d="{steps(report, @top, line => line.limit)}"/>
    </svg>
    <div class="axis along">
      <span>{locale.date_time(report.period.began)}</span>
      <span>{locale.date_time(report.until)}</span>
    </div>
  </figure>
}

// The line starts at the left edge with the first entry's value, which held until it was written.
fn steps(report: Report, top: Int, value_of: fn(Line) -> Int) -> Text {
  span = max(1s, report.until - report.period.began)
  var path = ""
  for i, line in report.lines {
    x = ((line.at - report.period.began) * width / span).clamp(0, width)
    y = height - value_of(line) * height / top
    path.add(if i == 0 { "M0,{y}" } else { " H{x} V{y}" })
  }

  "{path} H{width}"
}
