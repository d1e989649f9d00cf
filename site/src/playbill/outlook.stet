// The gauges and the warning for the slice that's under the knife.
import ../rules/cast { Child, child_count }
import ../rules/forecast { Forecast, Scales }
import ../script/wording { names }
import ./parts { Bulletin }

pub view Gauges(child: Child, scales: Scales) {
  live longest =
    [scales.with_patter else scales.slice, scales.best_plate, scales.left_over, 1].max() else 1

  <dl class="child-{child.name}">
    <dt>"This slice"</dt>
    <Gauge size={scales.slice} seems={scales.with_patter else @longest} longest={@longest}>
      {scales.taste.amount(scales.slice)}
    </Gauge>
    for (label, size) in [
      ("Best other plate", scales.best_plate),
      ("Left on the stand", scales.left_over),
    ]
        key label {
      <dt>{label}</dt>
      <Gauge size={size} seems={size} longest={@longest}>{scales.taste.amount(size)}</Gauge>
    }
  </dl>
}

// The bar is striped where only patter holds it up.
view Gauge(size: Int, seems: Int, longest: Int, children: view()) {
  <dd>
    <span class="track">
      <span class="bar" style.width="{100 * size / longest}%"></span>
      <span class="puff" style.width="{100 * (seems - size) / longest}%"></span>
    </span>
    <span class="amount">children()</span>
  </dd>
}

pub view Outlook(forecast: Forecast) {
  live is_calm = names_nobody(forecast)

  <Bulletin
    class="outlook"
    is_calm={@is_calm and forecast.scales is not none and forecast.suspect is none}
    is_stormy={not @is_calm}
  >
    {warning(forecast)}
  </Bulletin>
}

fn names_nobody(forecast: Forecast) -> Bool {
  forecast.jealous.is_empty() and forecast.shortchanged.is_empty()
}

fn warning(forecast: Forecast) -> Text {
  fib = forecast.suspect.map(child => "{child.called} may repeat your fib.")
  sentences: List<Text?> = if forecast.unknown.size == child_count {
    [fib, "You know nobody’s taste, so you’re cutting blind."]
  } else if names_nobody(forecast) {
    [fib, all_clear(fib is not none, not forecast.guessed.is_empty()), mystery(forecast)]
  } else {
    [fib, jealousy(forecast), shortage(forecast), mystery(forecast)]
  }

  sentences.filter_map(sentence => sentence).join(" ")
}

table all_clear(may_repeat_fib: Bool, rests_on_guess: Bool) -> Text? {
  false | false => "No trouble, going by your notes."
  false | true  => "No trouble, if you’ve guessed right."
  true  | true  => "No other trouble, if you’ve guessed right."
  true  | false => none
}

fn jealousy(forecast: Forecast) -> Text? {
  if forecast.jealous.is_empty() { return none }
  "{names(forecast.jealous)} would be jealous{hedge(forecast, forecast.jealous)}."
}

fn shortage(forecast: Forecast) -> Text? {
  named = forecast.shortchanged
  if named.is_empty() { return none }
  "What’s left is too little for {names(named)}{hedge(forecast, named)}."
}

fn mystery(forecast: Forecast) -> Text? {
  if forecast.unknown.is_empty() { return none }
  "{forecast.unknown.size.with_noun("taste is", "tastes are")} still a mystery."
}

fn hedge(forecast: Forecast, named: [Child]) -> Str {
  if named.any(child => forecast.guessed.has(child)) { ", if you’ve guessed right" } else { "" }
}
