// The controls beside the scene.
import icons { Icon }
import widgets/tooltips
import ../session
import ./cup_tabs { CupTabs }
import ./force_chart { ForceChart }
import ./magnet_chart { MagnetChart }
import ./tries { Tries }

pub view Panel() {
  <aside>
    <hgroup>
      <h1>"Columns That Mend Themselves"</h1>
      <p>
        "A magnet stacks iron beads into columns. Keep the cup whole, and off the bottom, for six seconds."
      </p>
    </hgroup>
    <CupTabs/>
    <MagnetChart/>
    <div class="row actions">
      <button class="primary" on.click={session.drop_cup()}>
        <Icon name={icons.arrow_down_to_line}/>"Drop the cup"
      </button>
      <button
        aria-pressed={session.is_touring}
        data-tip="Let it play by itself"
        on.click={session.toggle_tour()}
      >
        <Icon name={icons.play}/>"Watch"
      </button>
    </div>
    <ForceChart/>
    <Tries/>
    <tooltips.Tooltips/>
  </aside>
}
