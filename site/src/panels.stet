// The words and buttons that lie over the picture.
import icons { Icon }
import extra/zoomable/buttons
import widgets/tooltips
import ./controls
import ./report { Portrait, Report }
import ./requests
import ./taps

pub view Ledger(report: Report) {
  <p class="tide">{report.tide}</p>
  <details>
    <summary>
      "{report.pellets.with_noun("pellet")} in {report.patterns.with_noun("pattern")}"
    </summary>
    <dl>
      <dt>"Grains in pellets"</dt>
      <dd>{report.grains_in_pellets.with_commas()}</dd>
      <dt>"Grains on the beach"</dt>
      <dd>{report.grains_on_beach.with_commas()}</dd>
      <dt class="total">"Together"</dt>
      <dd class="total">{(report.grains_in_pellets + report.grains_on_beach).with_commas()}</dd>
    </dl>
  </details>
  if report.moves is some(moves) {
    <p class="moves">
      <span>{moves}</span>
      if report.can_watch_mover {
        <button class="small" on.click={watch_mover(event)}>"Watch one"</button>
      }
    </p>
  }
}

fn watch_mover(event: PointerEvent) {
  requests.watch_mover()
  taps.note_choice_by_button(event)
}

pub view Card(portrait: Portrait) {
  <section class="panel portrait">
    <button class="ghost icon small" aria-label="Stop watching" on.click={controls.stop_watching()}>
      <Icon name={icons.x}/>
    </button>
    <h2>"Crab {portrait.number}"</h2>
    <p>{portrait.doing}</p>
    <dl>
      <dt>"Mood"</dt>
      <dd>{portrait.mood}</dd>
      <dt>"Pellets this tide"</dt>
      <dd>"{portrait.pellets}"</dd>
      <dt>"Frights"</dt>
      <dd>"{portrait.frights}"</dd>
      <dt>"Bargains"</dt>
      <dd>"{portrait.bargains}"</dd>
      <dt>"Last meal"</dt>
      <dd>{portrait.last_meal}</dd>
      <dt>"Moves"</dt>
      <dd>"{portrait.moves}"</dd>
    </dl>
    <button
      class="small brush"
      disabled={not portrait.can_brush}
      on.click={requests.brush(controls.watched)}
    >
      <Icon name={icons.brush_cleaning}/>"Brush away"
    </button>
  </section>
}

// This goes by itself, once there has been time to read it.
pub view Hint() {
  var is_shown = true

  task fade {
    await sleep(25s)
    @is_shown = false
  }

  if @is_shown {
    <p class="panel hint">
      "Pass your shadow over the crabs. Tap one to watch it. Scroll or pinch to zoom."
      <span class="keys">
        "Or move your shadow with Shift and the arrows, and press W to watch."
      </span>
    </p>
  }
}

pub view Toolbar(can_call_tide: Bool) {
  <div class="panel toolbar">
    <Toggle
      label="Pause"
      icon={icons.pause}
      is_on={requests.pace == :paused}
      on.toggle={requests.toggle_pace(:paused)}
    />
    <Toggle
      label="Hurry"
      icon={icons.fast_forward}
      is_on={requests.pace == :hurried}
      on.toggle={requests.toggle_pace(:hurried)}
    />
    <button
      class="ghost"
      aria-pressed={requests.shows_claims}
      data-tip="Bold crabs are blue, nervous ones pink, and lanes home green"
      on.click={requests.toggle_claims()}
    >
      <Icon name={icons.hexagon}/>"Claims"
    </button>
    <button class="ghost" disabled={not can_call_tide} on.click={requests.call_tide()}>
      <Icon name={icons.waves_arrow_up}/>"Call the tide"
    </button>
  </div>
  <buttons.Buttons
    can_zoom_in={controls.sight.can_zoom_in()}
    can_zoom_out={controls.sight.can_zoom_out()}
    on.zoom={controls.zoom_by(value)}
  />
  <tooltips.Tooltips/>
}

view Toggle(label: Str, icon: icons.Drawing, is_on: Bool, on.toggle) {
  <button
    class="ghost icon"
    aria-label={label}
    data-tip={label}
    aria-pressed={is_on}
    on.click={on.toggle()}
  >
    <Icon name={icon}/>
  </button>
}
