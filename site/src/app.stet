// The page: the room on one side, and the list of hours on the other.
import ./measure { tolerance_percent }
import ./stage { Stage }

view Page() {
  <div class="page dark">
    <header class="masthead">
      <h1>"The Week’s Blanket Fort"</h1>
    </header>
    <main>
      <section class="stage" aria-label="The fort">
        <Stage/>
        <footer><Status/></footer>
      </section>
    </main>
  </div>
}

view Status() {
  <p role="status" class="settling" class.settled={stage.is_settled}>
    if stage.is_settled {
      "Settled: every area is within {tolerance_percent}% of its hours"
    } else {
      "Shuffling until every area is within {tolerance_percent}% of its hours"
    }
  </p>
}
