// Small charts of each battery's charge in a shutdown, and each circuit's load in a restart.
import ../rules/outage { Time }
import ../rules/plant { Circuit }
import ../rules/restart { Span }
import ../rules/forecast { Forecast }
import ../rules/shutdown { Plan }
import ./words

// Every chart is drawn in a square this wide, which the styles stretch.
const side = 100

pub view ChargeCharts(plan: Plan, from: Time, now: Time) {
  live to = plan.ends() else now

  <section class="panel">
    <header>
      <h2>"Charge until the last machine is off"</h2>
      <p>
        <span class="key">"This order"</span> if not plan.urgent.is_empty() {
          <span class="key dashed">"Usual order"</span>
        }
      </p>
    </header>
    <div class="charts">
      for at, forecast in plan.forecasts key forecast.battery.id {
        <Chart
          title="{forecast.battery.name}, down to {forecast.percent_at(forecast.clear_at)}%"
          left="Power cut"
          right="{(@to - from).ceil_div(60)} min later"
        >
          if plan.urgent.has(forecast.battery.id) {
            <polyline class="dashed" points={charge_points(plan.usual[at], from, @to)}/>
          }
          <Curve points={charge_points(forecast, from, @to)}/>
          <line
            class="cursor"
            x1={x_of(now, from, @to)}
            x2={x_of(now, from, @to)}
            y1="0"
            y2={side}
          />
        </Chart>
      }
    </div>
  </section>
}

pub view LoadCharts(circuits: [Circuit], spans: [Span]) {
  from = spans.first()?.begins else return
  to = spans.last()?.ends else return

  <section class="panel">
    <header>
      <h2>"Load for the rest of the restart"</h2>
      <p><span class="key">"Load"</span><span class="key dashed">"Limit"</span></p>
    </header>
    <div class="charts">
      for at, circuit in circuits {
        peak = spans.map(it => it.loads[at]).max() else 0
        top = max(peak, circuit.limit)
        limit_y = side - circuit.limit * side / top
        <Chart
          title="{circuit.name}, at most {words.watts(peak)}"
          left="Now"
          right="In {(to - from).ceil_div(60)} min"
        >
          <Curve points={load_points(spans, at, top, from, to)}/>
          <line class="dashed" x1="0" x2={side} y1={limit_y} y2={limit_y}/>
        </Chart>
      }
    </div>
  </section>
}

view Chart(title: Str, left: Str, right: Str, children: view()) {
  <figure>
    <figcaption>{title}</figcaption>
    <svg
      viewBox="0 0 {side} {side}"
      preserveAspectRatio="none"
      role="img"
      aria-label="Chart of {title}"
    >
      children()
    </svg>
    <small><span>{left}</span><span>{right}</span></small>
  </figure>
}

view Curve(points: Str) {
  <polygon points="0,{side} {points} {side},{side}"/>
  <polyline class="curve" points={points}/>
}

fn x_of(time: Time, from: Time, to: Time) -> Int {
  ((time - from) * side / max(1, to - from)).clamp(0, side)
}

fn y_of(percent: Int) -> Int { side - percent * side / 100 }

// The line bends each time that one of the battery's machines goes dark, and where it runs out.
fn charge_points(forecast: Forecast, from: Time, to: Time) -> Text {
  var points = List<Text>()
  if forecast.drain.from > from {
    points.push("0,{y_of(forecast.percent_of(forecast.drain.at_cut))}")
  }

  for time in forecast.drain.turning_points(to) {
    points.push("{x_of(time, from, to)},{y_of(forecast.percent_at(time))}")
  }

  points.join(" ")
}

fn load_points(spans: [Span], circuit_at: Size, top: Int, from: Time, to: Time) -> Text {
  levels = spans.map(span => {
    y = side - span.loads[circuit_at] * side / top
    "{x_of(span.begins, from, to)},{y} {x_of(span.ends, from, to)},{y}"
  })

  levels.join(" ")
}
