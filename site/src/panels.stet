// The words and figures that lie over the picture.
import ./rules/batter { Tally }
import ./rules/cell { Percent, Side }
import ./rules/judge { Verdict }
import ./rules/readout { Readout }
import ./scene/heat_map { coldest, hottest }

pub view Caption(readout: Readout) {
  <div class="caption" role="status">
    if readout.cook is some(cook) {
      <p>"At the griddle: " <b>{cook.title}</b></p>
      <small>"Touch the griddle to try it yourself."</small>
    } else {
      <p>{readout.advice.words}</p>
    }
  </div>
}

pub view Ledger(tenths: Tally, is_served: Bool) {
  <dl class="ledger" aria-label="Where the 120 ml of batter is">
    <Amount label="In the ladle" tenths={tenths.in_ladle}/>
    <Amount
      label={if is_served { "On the plate" } else { "On the griddle" }}
      tenths={tenths.on_griddle}
    />
    <Amount label="On the rake" tenths={tenths.on_rake}/>
    <Amount label="Over the edge" tenths={tenths.over_edge}/>
  </dl>
}

view Amount(label: Str, tenths: Int) {
  <div class.nothing={tenths == 0}>
    <dt>{label}</dt>
    <dd>"{tenths / 10}.{tenths % 10} ml"</dd>
  </div>
}

pub view HeatLegend() {
  <p class="legend">
    for degrees in [coldest, (coldest + hottest) / 2, hottest] { <span>"{degrees} °C"</span> }
  </p>
}

pub view VerdictCard(verdict: Verdict, maker: Str, best_score: Int, side_up: Side, on.show: Side) {
  <section class="verdict light" role="status" aria-label="The verdict">
    <header>
      <hgroup><h2>{maker}</h2><small>"{verdict.width_cm} cm across"</small></hgroup>
      <p class="score"><b>"{verdict.score}"</b>"/100"</p>
    </header>
    <Mark percent={verdict.roundness}><span>"Roundness"</span></Mark>
    <Mark percent={verdict.evenness}><span>"Evenness"</span></Mark>
    <Mark percent={verdict.first_side}>
      <button aria-pressed={side_up == :first} on.click={on.show(:first)}>"First side"</button>
    </Mark>
    <Mark percent={verdict.second_side}>
      <button aria-pressed={side_up == :second} on.click={on.show(:second)}>"Second side"</button>
    </Mark>
    <q>{verdict.remark.words}</q>
    if best_score > 0 { <small>"Your best so far is {best_score}."</small> }
  </section>
}

view Mark(percent: Percent, children: view()) {
  <div class="mark">
    children()
    <span class="track"><span style.width="{percent}%"></span></span>
    <b>"{percent}"</b>
  </div>
}
