// The controls beside the scene.
import widgets/tooltips
import ../session
import ./buttons { Buttons }
import ./cup_tabs { CupTabs }
import ./force_chart { ForceChart }
import ./magnet_chart { MagnetChart }
import ./tries { Tries }

pub view Panel() {
  <aside>
    <hgroup>
      <h1>"Columns That Mend Themselves"</h1>
      <p>
        "A magnet stacks iron beads into columns. Keep the cup whole, and off the bottom, for six seconds."
      </p>
    </hgroup>
    <CupTabs/>
    <MagnetChart/>
    <Buttons/>
    <ForceChart/>
    if session.tries.is_empty() {
      <p class="no-tries muted">"Each try will leave its trace here."</p>
    } else {
      <Tries/>
    }
    <p class="hint muted">
      "To snap the columns, drag through the bath, or Tab to it and hold an arrow key."
    </p>
    <tooltips.Tooltips/>
  </aside>
}
