// The buttons at the top of the page.
import browser
import icons { Icon }
import widgets/menus
import widgets/toasts
import ./edits
import ./history
import ./sample { sample_week }
import ./showing
import ./week { Week }

pub view Toolbar() {
  <div class="toolbar">
    <button
      class="ghost icon"
      aria-label="Undo"
      data-tip="Undo"
      disabled={not history.can_undo}
      on.click={history.travel(:back)}
    >
      <Icon name={icons.undo_2}/>
    </button>
    <button
      class="ghost icon"
      aria-label="Redo"
      data-tip="Redo"
      disabled={not history.can_redo}
      on.click={history.travel(:forward)}
    >
      <Icon name={icons.redo_2}/>
    </button>
    <menus.Menu class="ghost icon" aria-label="More" popup_class="light">
      view label() { <Icon name={icons.ellipsis}/> }
      <menus.MenuItem on.click={save_picture()}>"Save a picture"</menus.MenuItem>
      <menus.MenuItem disabled={showing.is_looking_back} on.click={edits.copy_to_ideal()}>
        "Make the ideal week match this one"
      </menus.MenuItem>
      <menus.MenuItem on.click={edits.start_over(Week())}>"Empty the room"</menus.MenuItem>
      <menus.MenuItem on.click={edits.start_over(sample_week())}>
        "Bring back the sample week"
      </menus.MenuItem>
    </menus.Menu>
  </div>
}

action save_picture() {
  skip if running

  canvas = document.element("canvas#room")
  if await canvas.blob("image/png") is some(picture) {
    Files.download(File([picture], "blanket-fort.png", type: "image/png"))
  } else {
    toasts.show("This browser couldn’t make a picture.", kind: :error)
  }
}
