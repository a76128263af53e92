// The choice of cups, with the stars that each has earned and the chosen one's best catch.
import widgets/tabs
import ../game/cups { Cup }
import ../session
import ./words

pub view CupTabs() {
  <div class="cups">
    <tabs.Tabs
      id="cups"
      aria-label="Cups"
      items={Cup.all}
      selected={session.cup}
      on.select={session.choose(value)}
    >
      view label(cup) {
        <span>{cup.title}</span>
        <small class="stars">{words.as_stars(session.records.stars(cup))}</small>
      }
    </tabs.Tabs>
    <tabs.Panel id="cups">
      <p id="brief">{words.brief(session.cup)}</p>
      <div class="goals">
        <p id="goals" class="muted">
          "★★ for {session.cup.good.with_commas()} units or fewer, and ★★★ for {session.cup.great.with_commas()}."
        </p>
        if session.best_catch is some(best) {
          <button
            id="best"
            class="small"
            data-tip="Bring back the drawing of your best catch"
            on.click={session.bring_back_best()}
          >
            "Best: {best.spent.with_commas()}"
          </button>
        }
      </div>
    </tabs.Panel>
  </div>
}
