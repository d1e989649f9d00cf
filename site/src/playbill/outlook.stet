// The forecast for the slice that's under the knife.
import ../rules/cast { Child, child_count }
import ../rules/forecast { Forecast, Scales }
import ../script/wording { names }

pub view Gauges(child: Child, scales: Scales) {
  live longest =
    [scales.with_patter else scales.slice, scales.best_plate, scales.left_over, 1].max() else 1

  <dl class="child-{child.name}">
    <dt>"This slice"</dt>
    <Gauge size={scales.slice} seems={scales.with_patter else @longest} longest={@longest}>
      {scales.taste.amount(scales.slice)}
    </Gauge>
    for (label, size) in [
      ("Best other plate", scales.best_plate),
      ("Left on the stand", scales.left_over),
    ]
        key label {
      <dt>{label}</dt>
      <Gauge size={size} seems={size} longest={@longest}>{scales.taste.amount(size)}</Gauge>
    }
  </dl>
}

// The bar is striped where only patter holds it up.
view Gauge(size: Int, seems: Int, longest: Int, children: view()) {
  <dd>
    <span class="track">
      <span class="bar" style.width="{100 * size / longest}%"></span>
      <span class="puff" style.width="{100 * (seems - size) / longest}%"></span>
    </span>
    <span class="amount">children()</span>
  </dd>
}

pub view Outlook(forecast: Forecast) {
  live is_calm = names_nobody(forecast)

  <p
    class="outlook"
    class.calm={@is_calm and forecast.scales is not none and forecast.suspect is none}
    class.stormy={not @is_calm}
    role="status"
  >
    {warnings(forecast).join(" ")}
  </p>
}

fn names_nobody(forecast: Forecast) -> Bool {
  forecast.jealous.is_empty() and forecast.shortchanged.is_empty()
}

fn warnings(forecast: Forecast) -> List<Text> {
  var said = List<Text>()
  if forecast.suspect is some(child) { said.push("{child.called} may repeat your fib.") }
  if forecast.unknown.size == child_count {
    return said + ["You know nobody’s taste, so you’re cutting blind."]
  }

  if not forecast.jealous.is_empty() {
    said.push("{names(forecast.jealous)} would be jealous{hedge(forecast, forecast.jealous)}.")
  }

  if not forecast.shortchanged.is_empty() {
    said.push(
      "What’s left is too little for {names(forecast.shortchanged)}{hedge(forecast, forecast.shortchanged)}."
    )
  }

  if names_nobody(forecast) and not forecast.guessed.is_empty() {
    said.push("No {if said.is_empty() { "" } else { "other " }}trouble, if you’ve guessed right.")
  }

  if said.is_empty() { said.push("No trouble, going by your notes.") }
  if not forecast.unknown.is_empty() {
    said.push("{forecast.unknown.size.with_noun("taste is", "tastes are")} still a mystery.")
  }

  said
}

fn hedge(forecast: Forecast, named: [Child]) -> Str {
  if named.any(child => forecast.guessed.has(child)) { ", if you’ve guessed right" } else { "" }
}
