// The form that puts this week away.
import time { Date }
import ./planner

pub view PutAway() {
  var today = planner.today()
  var date: Date? = planner.today()

  // The page may be left open from one week to the next.
  task follow_the_calendar {
    loop {
      await sleep(10s)
      now = planner.today()
      if now == @today { continue }
      if @date == @today { @date = now }
      @today = now
    }
  }

  fn put_away() {
    chosen = @date else return
    if planner.put_away(chosen) { @date = planner.today() }
  }

  <form class="put-away" on.submit={put_away()}>
    <input type="date" aria-label="A date in the week to put away" required value={edit @date}/>
    <button>"Put this week away"</button>
  </form>
}
