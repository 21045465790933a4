// The keys that work all over the page: Undo, Redo and Escape.
import browser
import widgets/shortcuts { Command }
import ./history
import ./showing
import ./stage

type Shortcut = undo | redo | escape

const commands = [
  Command { id: Shortcut.undo, label: "Undo", keys: "mod+z" },
  Command { id: Shortcut.redo, label: "Redo", keys: "mod+shift+z" },
  Command { id: Shortcut.escape, label: "Crawl out", keys: "escape" },
]

var listener = shortcuts.Listener()
var escapes_in_fields = 0

pub fn press(event: KeyEvent) {
  shortcut = @listener.press(event, commands) else return
  match shortcut {
    :undo => history.travel(:back)
    :redo => history.travel(:forward)
    :escape => escape()
  }
}

// A tooltip that's showing keeps Escape from `press`. In a text field one press has to be enough,
// so this listens before the tooltip does.
task hear_escape_in_fields {
  window.on_keydown(event => hear(event), capture: true)
  await sleep(forever)
}

fn hear(event: KeyboardEvent) {
  if event.key != "Escape" or not event.in_text_field or event.is_composing { return }
  escape()
  @escapes_in_fields += 1
}

// Calls off a drag, and drops what's being typed. The open heading's fields go as it closes, and
// any other field has to be an EscapableField.
fn escape() {
  stage.let_go()
  showing.crawl_out()
}

// A field that Escape empties while it has the focus.
pub view EscapableField(edit text: Text, ...input) {
  fn empty_on_escape(field: HTMLInputElement) {
    loop {
      seen = @escapes_in_fields
      await until @escapes_in_fields != seen
      if field.is_same_node(document.active_element) { @text = "" }
    }
  }

  <input ... value={edit @text} on.mount={await empty_on_escape(element)}/>
}
