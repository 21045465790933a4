// A heading's hours in the latest past weeks, as piles of folded blankets, against its ideal.
import ./archive { short_month, week_of }
import ./minutes { written }
import ./progress
import ./saved
import ./showing
import ./week { Heading }

// The heading is today's.
pub view Chart(heading: Heading) {
  live readings = progress.trend(saved.archive, heading.id)
  live ideal = heading.minutes(:ideal)
  live top = max(@ideal, @readings.map(it => it.minutes).max() else 0)

  <figure class="chart">
    <figcaption>
      <span>"Week by week "</span>
      <span class="ideal">"Ideal: {written(@ideal)}"</span>
    </figcaption>
    <ol role="list">
      for it in @readings {
        <li aria-current={it.monday == showing.picked}>
          <span class="sr-only">"{week_of(it.monday)}: {written(it.minutes)}"</span>
          <div aria-hidden="true">
            <small>{written(it.minutes)}</small>
            <div class="plot">
              <div
                class="pile"
                style.height="{percent(it.minutes, @top)}%"
                style.background-color="{heading.fabric.style_color()}"
              ></div>
              <div class="aim" style.bottom="{percent(@ideal, @top)}%"></div>
            </div>
            <small>"{it.monday.day} {short_month(it.monday)}"</small>
          </div>
        </li>
      }
    </ol>
  </figure>
}

fn percent(minutes: Int, top: Int) -> F64 {
  if top == 0 { 0.0 } else { 100.0 * F64(minutes) / F64(top) }
}
