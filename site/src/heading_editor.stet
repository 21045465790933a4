// An open heading: its activities, and the controls that change them.
import icons { Icon }
import widgets/floating { Placement }
import widgets/menus
import ./edits
import ./fabric { Fabric }
import ./minutes { written }
import ./piece_row { PieceRow }
import ./saved
import ./showing
import ./typing { SavedField }
import ./week { Activity, Heading, max_activities }

const step = 15

// The numbers are hundredths of the room's width and depth.
table Way | x: Int | y: Int {
  left    | -10    | 0
  up      | 0      | -10
  down    | 0      | 10
  right   | 10     | 0
}

pub view HeadingEditor(heading: Heading) {
  <div class="editor">
    <div class="activities" role="list" tabindex="-1">
      for activity in heading.activities {
        <ActivityRow heading_id={heading.id} activity={activity}/>
      }
    </div>
    if heading.activities.size < max_activities {
      <NewActivity heading_id={heading.id}/>
    } else {
      <p class="hint">"A blanket holds up to {max_activities} patches."</p>
    }
    <BlanketSettings heading={heading}/>
  </div>
}

view BlanketSettings(heading: Heading) {
  <details class="blanket-settings">
    <summary>"Rename, recolor, move or remove"</summary>
    <div>
      <SavedField
        aria-label="Heading’s name"
        maxlength="40"
        field={:heading_name(heading.id)}
        saved={heading.name}
      />
      <button class="ghost danger" on.click={edits.remove_heading(heading.id)}>
        "Remove blanket"
      </button>
      <div class="fabrics" role="group" aria-label="Fabric">
        for fabric in Fabric.all {
          <button
            class="plain"
            aria-label={fabric.label}
            aria-pressed={fabric == heading.fabric}
            on.click={edits.set_fabric(heading.id, fabric)}
          >
            <Swatch fabric={fabric}/>
          </button>
        }
      </div>
      <MoveButtons heading_id={heading.id}/>
    </div>
  </details>
}

// These do for a keyboard what dragging does for a mouse.
view MoveButtons(heading_id: Int) {
  <div class="moves">
    for way in Way.all {
      <button class="small" on.click={edits.shift_home(heading_id, way.x, way.y)}>
        "Move {way.name}"
      </button>
    }
  </div>
}

pub view Swatch(fabric: Fabric) {
  <span class="swatch" style.background-color="{fabric.style_color()}"></span>
}

view ActivityRow(heading_id: Int, activity: Activity) {
  live minutes = activity.minutes(showing.plan)

  <PieceRow class="activity" role="listitem" piece={:patch(activity.id)}>
    <SavedField
      class="quiet"
      aria-label="Name of {activity.name}"
      maxlength="40"
      field={:activity_name(heading_id, activity.id)}
      saved={activity.name}
    />
    if showing.plan == :ideal {
      <small class="was">"This week: {written(activity.actual)}"</small>
    }
    <button
      class="ghost icon small"
      aria-label="{step} minutes less for {activity.name}"
      aria-disabled={@minutes == 0}
      on.click={edits.nudge(heading_id, activity.id, -step)}
    >
      <Icon name={icons.minus}/>
    </button>
    <SavedField
      id="time-{activity.id}"
      class="time"
      aria-label="Time for {activity.name}"
      autocomplete="off"
      field={:activity_time(heading_id, activity.id)}
      saved={written(@minutes)}
    />
    <button
      class="ghost icon small"
      aria-label="{step} minutes more for {activity.name}"
      on.click={edits.nudge(heading_id, activity.id, step)}
    >
      <Icon name={icons.plus}/>
    </button>
    if saved.week.headings.size > 1 { <MoveMenu heading_id={heading_id} activity={activity}/> }
    <button
      class="ghost icon small remove"
      aria-label="Remove {activity.name}"
      data-tip="Remove from both weeks"
      on.click={edits.remove_activity(heading_id, activity.id)}
    >
      <Icon name={icons.x}/>
    </button>
  </PieceRow>
}

view MoveMenu(heading_id: Int, activity: Activity) {
  <menus.Menu
    class="ghost icon small move"
    aria-label="Move {activity.name} to another heading"
    data-tip="Move to another heading"
    placement={Placement { align: :end }}
    popup_class="destinations"
  >
    view label() { <Icon name={icons.corner_up_right}/> }
    <p class="hint" aria-hidden="true">"Move to"</p>
    for heading in saved.week.headings {
      if heading.id == heading_id { continue }
      <menus.MenuItem on.click={edits.move_activity(heading_id, activity.id, heading.id)}>
        <Swatch fabric={heading.fabric}/>
        <span class="name">{heading.name}</span>
      </menus.MenuItem>
    }
  </menus.Menu>
}

view NewActivity(heading_id: Int) {
  var name = ""
  var time = ""

  fn add() {
    if not edits.add_activity(heading_id, @name, @time) { return }
    (@name, @time) = ("", "")
    Window.focus("new-activity")
  }

  <form class="new-activity" on.submit={add()}>
    <input
      id="new-activity"
      aria-label="New activity"
      placeholder="New activity"
      maxlength="40"
      autocomplete="off"
      value={edit @name}
    />
    <input
      class="time"
      aria-label="Its time"
      placeholder="Time"
      autocomplete="off"
      value={edit @time}
    />
    <button disabled={@name.is_blank()}>"Sew on"</button>
  </form>
  <p class="hint">"Type a time like 1h 30m, 45m or 8h x 7."</p>
}
