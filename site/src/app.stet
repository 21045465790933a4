// The page: the room on one side, and the list of hours on the other.
import icons { Icon }
import widgets/shortcuts { Command }
import widgets/tabs
import widgets/toasts
import widgets/tooltips
import ./comparison
import ./history
import ./measure { tolerance_percent }
import ./notebook { Notebook }
import ./paint/lettering { Ink, Lettering }
import ./past_weeks { PastCaption }
import ./saved
import ./showing { Tab }
import ./stage { Stage }
import ./toolbar { Toolbar }
import ./typing { EscapeInField }
import ./week { Heading }

with Lettering = Ink {}

type Shortcut = undo | redo | crawl_out

const commands = [
  Command { id: Shortcut.undo, label: "Undo", keys: "mod+z" },
  Command { id: Shortcut.redo, label: "Redo", keys: "mod+shift+z" },
  Command { id: Shortcut.crawl_out, label: "Crawl out", keys: "escape" },
]

var listener = shortcuts.Listener()

fn press(event: KeyEvent) {
  shortcut = @listener.press(event, commands) else return
  match shortcut {
    :undo => history.travel(:back)
    :redo => history.travel(:forward)
    :crawl_out => escape()
  }
}

// The open heading's fields go, and so does whatever was being typed in them.
fn escape() {
  stage.let_go()
  showing.crawl_out()
}

view Page() {
  <div class="page dark" on.keydown={press(event)}>
    <header class="masthead">
      <h1>"The Week’s Blanket Fort"</h1>
      <tabs.Tabs
        id="plans"
        aria-label="Week"
        items={Tab.all}
        selected={showing.current_tab}
        on.select={showing.show(value)}
      >
        view label(tab) { {tab.label} }
      </tabs.Tabs>
      <Toolbar/>
    </header>
    <main>
      <tabs.Panel id="plans">
        <section class="stage" aria-label="The fort">
          <div class="room">
            <Stage/>
            if showing.inside is not none {
              <button class="crawl-out" on.click={showing.crawl_out()}>
                <Icon name={icons.arrow_left}/>"Crawl out"
              </button>
            }
          </div>
          <footer><Caption/><Status/></footer>
        </section>
        <Notebook/>
      </tabs.Panel>
    </main>
    <toasts.ToastList class="light"/>
    <tooltips.Tooltips/>
    <EscapeInField on.press={escape()}/>
  </div>
}

view Caption() {
  <p class="caption">
    if showing.is_looking_back {
      <PastCaption/>
    } else if showing.inside is some(id) and saved.week.heading(id) is some(heading) {
      <InsideCaption heading={heading}/>
    } else if showing.plan == :ideal {
      {comparison.story(saved.week)}
    } else if saved.week.assigned(:actual) == 0 {
      "The floor is the week’s 168 hours, and the cat has all of them."
    } else {
      "The floor is the week’s 168 hours. Click a blanket to crawl inside, or drag it somewhere else."
    }
  </p>
}

view InsideCaption(heading: Heading) {
  if heading.minutes(showing.plan) == 0 {
    <span>"This blanket is folded away until one of its activities has some time."</span>
    if heading.minutes(:actual) > 0 { <span>" {comparison.patch_story(heading)}"</span> }
  } else if showing.plan == :ideal {
    {comparison.patch_story(heading)}
  } else {
    "Each patch is an activity. Click one to change its time."
  }
}

view Status() {
  <p role="status" class="settling" class.settled={stage.is_settled}>
    if stage.is_settled {
      "Settled: every area is within {tolerance_percent}% of its hours"
    } else {
      "Shuffling until every area is within {tolerance_percent}% of its hours"
    }
  </p>
}
