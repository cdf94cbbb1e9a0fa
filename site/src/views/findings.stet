// Warnings about batteries and circuits, in words.
import locale
import ../rules/preview { Finding }
import ./words

pub view Findings(findings: [Finding]) {
  for at, finding in findings key at {
    <p class="finding alert {if finding is :rescued(_, _) | :tight(_, _) { "warning" } else { "danger" }}">
      {explain(finding)}
    </p>
  }
}

fn explain(finding: Finding) -> Text {
  match finding {
    :above_rating(battery, watts, rated_watts) => "{battery} carries {words.watts(watts)}, but its minutes were entered for {words.watts(rated_watts)}. It may last much less than shown."
    :runs_out(battery) => "{battery} won't last until its machines are off."
    :tight(battery, percent) => "{battery} is weak, and will finish with only {percent}%."
    :rescued(battery, percent) =>
      "{battery} is weak. With its machines brought forward, it finishes with {percent}%."
    :overloaded(circuit, excess) => "{circuit} is {excess.with_commas()} W over its limit already."
    :stranded(machines) => "The circuits' limits leave no room to restart {locale.list(machines)}."
    :unsafe_order => "The planned order failed its check, so there's no checklist. The steps on screen are still checked."
  }
}
