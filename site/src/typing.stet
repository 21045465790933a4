// What becomes of a name or a time that's still being typed.
import browser
import ./edits { Field }
import ./minutes { written }
import ./notices
import ./typed { minutes_in, name_in }

// A field for something that's saved. The browser sends `change` when the person only looks at
// another tab, so this keeps a draft, and decides for itself when that's finished.
pub view SavedField(field: Field, saved: Str, ...input) {
  var draft: Text? = none

  fn finish() {
    if @draft.take() is some(typed) { notices.attempt(() => edits.type_over(field, typed)) }
  }

  // The person may never come back. If they do, they'll type on, so it isn't a mistake yet.
  fn save_so_far() {
    typed = copy @draft else return
    edits.type_over(field, typed) catch _ {}
  }

  // A page that's closed or reloaded gets no blur.
  task save_when_hidden {
    run while @draft is not none

    loop {
      await Window.wait_for(["visibilitychange"])
      if not Window.is_visible() { save_so_far() }
    }
  }

  task give_way_to_another_tab {
    restart on saved

    if @draft is some(typed) and tidied(field, typed) != saved { @draft = none }
  }

  // When it's the whole page that's been left, the field is still the active element.
  <input
    ...
    value={@draft else saved}
    on.input={@draft = value}
    on.keydown={if event.key == "Enter" { finish() }}
    on.blur={if is_active(event.handle) { save_so_far() } else { finish() }}
  />
}

// What the field would show if this text were saved, or none if it can't be read.
fn tidied(field: Field, typed: Str) -> Text? {
  match field {
    :heading_name(_) | :activity_name(_, _) => name_in(typed) catch _ { none }
    :activity_time(_, _) => written(minutes_in(typed)) catch _ { none }
  }
}

fn is_active(handle: EventHandle) -> Bool {
  browser.event_of(handle)?.target?.as<Element>() is some(field)
    and field.is_same_node(document.active_element)
}
