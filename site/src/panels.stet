// The words and figures that lie over the picture.
import ./rules/batter { Tally }
import ./rules/cell { Percent, Side }
import ./rules/judge { Verdict }
import ./rules/readout { Readout }
import ./scene/heat_map { coldest, hottest }

pub view Caption(readout: Readout) {
  <div class="caption" role="status">
    if readout.cook is some(cook) {
      <p>"At the griddle: " <b>{cook.title}</b></p>
      <small>"Touch the griddle to try it yourself."</small>
    } else {
      <p>{readout.advice.words}</p>
    }
  </div>
}

pub view Ledger(tenths: Tally, is_served: Bool, can_knock: Bool, on.knock) {
  <dl class="ledger" aria-label="Where the 120 ml of batter is">
    <Amount tenths={tenths.in_ladle}>"In the ladle"</Amount>
    <Amount tenths={tenths.on_griddle}>
      if is_served { "On the plate" } else { "On the griddle" }
    </Amount>
    <Amount
      tenths={tenths.on_rake}
      class="rake"
      // A finger gets no click while another one is raking, so the press itself knocks.
      on.pointerdown={if event.button == 0 { on.knock() }}
      // If the griddle lost the focus, the keys would let go of the rake.
      on.mousedown={event.prevent_default()}
    >
      if can_knock {
        <button
          data-tip="Knock the batter off the rake"
          data-tip-keys="K"
          // Only a click that came from a key hasn't knocked already.
          on.click={if event.click_count == 0 { on.knock() }}
        >
          "On the rake"
        </button>
      } else {
        "On the rake"
      }
    </Amount>
    <Amount tenths={tenths.over_edge}>"Over the edge"</Amount>
  </dl>
}

view Amount(tenths: Int, children: view(), ...div) {
  <div class.nothing={tenths == 0} ...>
    <dt>children()</dt>
    <dd>"{tenths / 10}.{tenths % 10} ml"</dd>
  </div>
}

pub view HeatLegend() {
  <p class="legend">
    for degrees in [coldest, (coldest + hottest) / 2, hottest] { <span>"{degrees} °C"</span> }
  </p>
}

pub view VerdictCard(verdict: Verdict, maker: Str, best_score: Int, side_up: Side, on.show: Side) {
  <section class="verdict light" role="status" aria-label="The verdict">
    <header>
      <hgroup><h2>{maker}</h2><small>"{verdict.width_cm} cm across"</small></hgroup>
      <p class="score"><b>"{verdict.score}"</b>"/100"</p>
    </header>
    <Mark percent={verdict.roundness}><span>"Roundness"</span></Mark>
    <Mark percent={verdict.evenness}><span>"Evenness"</span></Mark>
    <Mark percent={verdict.first_side}>
      <button aria-pressed={side_up == :first} on.click={on.show(:first)}>"First side"</button>
    </Mark>
    <Mark percent={verdict.second_side}>
      <button aria-pressed={side_up == :second} on.click={on.show(:second)}>"Second side"</button>
    </Mark>
    <q>{verdict.remark.words}</q>
    if best_score > 0 { <small>"Your best so far is {best_score}."</small> }
  </section>
}

view Mark(percent: Percent, children: view()) {
  <div class="mark">
    children()
    <span class="track"><span style.width="{percent}%"></span></span>
    <b>"{percent}"</b>
  </div>
}
