// The last screen: a second roll call, set beside the first.
import browser
import csv
import fields
import icons { Icon }
import locale
import extra/data_table
import widgets/dialog
import ../rules/comparison { Verdict }
import ../rules/outage { Time, Unit }
import ../rules/plant { Id, max_machines }
import ../rules/run { Run }
import ../state
import ./steps { CutAgain }

const lost_power_mark = "Lost power"

pub data Line {
  id: Id,
  name: Text,
  before: Text,
  is_on: Bool,
  verdict: Verdict,
  lost_power: Bool,
  went_dark: Text,
  came_back: Text,
}

pub Line is fields.Fields

pub view Compare(run: Run, seen_on: [Id]) {
  live verdicts = comparison.verdicts(run.outage, seen_on)
  live came_back = comparison.came_back(run, seen_on)
  live lines = List.filled_by(
    @verdicts.size,
    at => line_for(run.outage.units[at], @verdicts[at], @came_back[at]),
  )
  live differences = @lines.filter(it => it.verdict.is_difference)

  <div class="workspace">
    <section class="panel now">
      <p class="eyebrow">"Before and after"</p>
      <h2 class="headline">
        if @differences.is_empty() {
          "The plant is as you left it."
        } else {
          "{@differences.size.with_noun("machine differs", "machines differ")} from before."
        }
      </h2>
      <p class="muted">
        "Walk the floor, and correct the ticks to match what you see. Some machines start by themselves when the power returns."
      </p>
      <dl class="figures">
        <div><dt>"On before"</dt><dd>{run.outage.units.count(it => it.was_on())}</dd></div>
        <div><dt>"On now"</dt><dd>{@lines.count(it => it.is_on)}</dd></div>
        <div><dt>"Differences"</dt><dd>{@differences.size}</dd></div>
      </dl>
      for line in @differences key line.id {
        <p class="finding alert danger">
          if line.is_on {
            "{line.name} is running, but was off before."
          } else {
            "{line.name} was running before, and isn't now."
          }
        </p>
      }
      <button class="primary large" on.click={finish(@differences.is_empty())}>"Finish"</button>
      <button on.click={Files.download(File([report(@lines)], "outage-report.csv"))}>
        <Icon name={icons.download}/>"Download the report"
      </button>
      <CutAgain/>
      if run.outage.units.any(
        it => it.was_on() and not (it.is_up() and seen_on.has(it.machine.id))
      ) {
        <button class="ghost" on.click={state.report(:back_to_restart)}>
          "Back to the restart"
        </button>
      }
    </section>
    <section class="panel"><Lines lines={@lines}/></section>
  </div>
}

view Lines(lines: List<Line>) {
  var query = data_table.Query { page_size: max_machines }
  live columns = [
    data_table.column("name", "Machine"),
    data_table.column("before", "Before"),
    data_table.column("is_on", "On now"),
    data_table.column("verdict", "Result"),
    data_table.column("went_dark", "Went dark", sortable: false),
    data_table.column("came_back", "Came back", sortable: false),
  ]
  live table =
    data_table.table(lines, line => "{line.id}", @columns, query: @query, on.query: @query = value)

  <data_table.Table table={@table} label="Before and after">
    view cell(line, field) {
      match field {
        "is_on" => <input
          type="checkbox"
          aria-label="{line.name} is running"
          checked={line.is_on}
          on.change={state.report(:seen(line.id, checked))}
        />
        "verdict" => {
          <span
            class="badge"
            class.danger={line.verdict.is_difference}
            class.success={line.verdict == :back}
          >
            {line.verdict.label}
          </span>
          if line.lost_power { " " <span class="badge warning">{lost_power_mark}</span> }
        }
        else => "{@table.cell_text(line, field)}"
      }
    }
  </data_table.Table>
}

fn line_for(unit: Unit, verdict: Verdict, came_back: Time?) -> Line {
  Line {
    id: unit.machine.id,
    name: unit.machine.name,
    before: on_or_off(unit.was_on()),
    is_on: verdict is :back | :unexpected,
    verdict,
    lost_power: unit.lost_power,
    went_dark: unit.went_dark.map(it => time_text(it)) else "",
    came_back: came_back.map(it => time_text(it)) else "",
  }
}

fn on_or_off(is_on: Bool) -> Text {
  if is_on { "On" } else { "Off" }
}

fn time_text(time: Time) -> Text {
  locale.date_time(Moment.checked_from_ms(time * 1000) else panic("it came from the clock"))
}

// The mark at the start tells Excel that this is UTF-8, or it would garble Japanese names.
fn report(lines: [Line]) -> Text {
  var out = csv.Writer.for_people(',')
  out.write_row(["Machine", "Before", "Now", "Result", "Went dark", "Came back"])
  for line in lines {
    out.write_row([
      line.name,
      line.before,
      on_or_off(line.is_on),
      if line.lost_power {
        "{line.verdict.label} ({lost_power_mark})"
      } else {
        "{line.verdict.label}"
      },
      line.went_dark,
      line.came_back,
    ])
  }

  "\u{feff}{out.take_text()}"
}

action finish(is_as_before: Bool) {
  skip if running

  if is_as_before { return state.end_run() }
  run = copy (state.current_run else return)
  if await dialog.confirm("Finish with differences?", accept: "Finish anyway") {
    state.discard_run(run, :finished)
  }
}
