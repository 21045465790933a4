// The page: the room on one side, and the list of hours on the other.
import icons { Icon }
import widgets/tabs
import widgets/toasts
import widgets/tooltips
import ./caption { Caption }
import ./keys
import ./measure { tolerance_percent }
import ./notebook { Notebook }
import ./paint/lettering { Ink, Lettering }
import ./showing { Tab }
import ./stage { Stage }
import ./toolbar { Toolbar }

with Lettering = Ink {}

view Page() {
  <div class="page dark" on.keydown={keys.press(event)}>
    <header class="masthead">
      <h1>"The Week’s Blanket Fort"</h1>
      <tabs.Tabs
        id="plans"
        aria-label="Week"
        items={Tab.all}
        selected={showing.current_tab}
        on.select={showing.show(value)}
      >
        view label(tab) { {tab.label} }
      </tabs.Tabs>
      <Toolbar/>
    </header>
    <main>
      <tabs.Panel id="plans">
        <section class="stage" aria-label="The fort">
          <div class="room">
            <Stage/>
            if showing.inside is not none {
              <button class="crawl-out" on.click={showing.crawl_out()}>
                <Icon name={icons.arrow_left}/>"Crawl out"
              </button>
            }
          </div>
          <footer><Caption/><Status/></footer>
        </section>
        <Notebook/>
      </tabs.Panel>
    </main>
    <toasts.ToastList class="light"/>
    <tooltips.Tooltips/>
  </div>
}

view Status() {
  <p role="status" class="settling" class.settled={stage.is_settled}>
    if stage.is_settled {
      "Settled: every area is within {tolerance_percent}% of its hours"
    } else {
      "Shuffling until every area is within {tolerance_percent}% of its hours"
    }
  </p>
}
