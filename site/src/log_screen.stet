// The log of a blackout, which is the latest unless another is chosen.
import icons { Icon }
import locale
import extra/data_table { column }
import ../../share/words
import ../../src/log { Line, Period, Report }
import ./layout { Shell }
import ./load_chart { LoadChart }

view LogScreen(edit blackout: Text? = none) at "/log" in Shell {
  live periods = await Server.log.periods()
  live report = await Server.log.report(@blackout)

  <title>"Log"</title>
  <main class="flow">
    <header>
      <hgroup><h1>"Log"</h1><p>"Who did what, and what the generator was carrying."</p></hgroup>
      if @report is some(report) {
        <select aria-label="Blackout" value={report.period.id} on.change={@blackout = value}>
          for period in @periods { <option value={period.id}>{label_for(period)}</option> }
        </select>
      }
    </header>
    if @report is some(report) {
      <Totals report={report}/>
      <LoadChart report={report}/>
      <LogTable key={report.period.id} lines={report.lines}/>
    } else {
      <div class="empty">
        <Icon name={icons.scroll_text} class="emblem"/>
        <p>"There hasn't been a blackout yet."</p>
      </div>
    }
  </main>
}

fn label_for(period: Period) -> Text {
  began = locale.date_time(period.began)
  if period.ended is none { "{began} (under way)" } else { began }
}

view Totals(report: Report) {
  live peak = report.lines.map(line => line.running).max() else 0

  <dl class="stats">
    <div>
      <dt>
        if report.period.ended is none { "So far" } else { "Lasted" }
      </dt>
      // The server's clock may have been set back.
      length = report.until - report.period.began
      <dd>
        if length < 0s { "Unknown" } else { {words.duration(length)} }
      </dd>
    </div>
    <div><dt>"Highest running load"</dt><dd>{words.watts(@peak)}</dd></div>
  </dl>
}

view LogTable(lines: List<Line>) {
  live columns = [
    column("what", "What", sortable: false, cell_class: "wrap"),
    column("who", "Who", filter: true),
    column("number", "When", searchable: false),
    column("running", "Load afterward"),
  ]
  live table = data_table.table(lines, line => "{line.number}", @columns, default_sort: "-number")

  <data_table.DataTable table={@table} label="Log">
    view cell(line, field) {
      match field {
        "number" => "{locale.date_time(line.at, time_style: :medium)}"
        "running" => {
          if line.running > line.limit { <span class="badge danger">"overload"</span> " " }
          "{words.watts(line.running)}"
        }
        else => "{@table.cell_text(line, field)}"
      }
    }
  </data_table.DataTable>
}
