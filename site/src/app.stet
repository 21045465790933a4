// The page: the room on one side, and the list of hours on the other.
import icons { Icon }
import widgets/shortcuts { Command }
import widgets/toasts
import widgets/tooltips
import ./measure { tolerance_percent }
import ./notebook { Notebook }
import ./planner
import ./stage { Stage }
import ./toolbar { Toolbar }

type Shortcut = undo | redo | crawl_out

const commands = [
  Command { id: Shortcut.undo, label: "Undo", keys: "mod+z" },
  Command { id: Shortcut.redo, label: "Redo", keys: "mod+shift+z" },
  Command { id: Shortcut.crawl_out, label: "Crawl out", keys: "escape" },
]

var listener = shortcuts.Listener()

fn press(event: KeyEvent) {
  shortcut = @listener.press(event, commands) else return
  match shortcut {
    :undo => planner.travel(:back)
    :redo => planner.travel(:forward)
    :crawl_out => planner.crawl_out()
  }
}

view Page() {
  <div class="page dark" on.keydown={press(event)}>
    <header class="masthead">
      <h1>"The Week’s Blanket Fort"</h1>
      <Toolbar/>
    </header>
    <main>
      <section class="stage" aria-label="The fort">
        <Stage/>
        if planner.inside is not none {
          <button class="crawl-out" on.click={planner.crawl_out()}>
            <Icon name={icons.arrow_left}/>"Crawl out"
          </button>
        }
        <footer><Status/></footer>
      </section>
      <Notebook/>
    </main>
    <toasts.ToastList/>
    <tooltips.Tooltips/>
  </div>
}

view Status() {
  <p role="status" class="settling" class.settled={stage.is_settled}>
    if stage.is_settled {
      "Settled: every area is within {tolerance_percent}% of its hours"
    } else {
      "Shuffling until every area is within {tolerance_percent}% of its hours"
    }
  </p>
}
