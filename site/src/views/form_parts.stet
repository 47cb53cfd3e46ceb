// The pieces that the forms share.
import widgets/dialog
import ../desk
import ../rules/comparison { Words }
import ../rules/entry { toggled }
import ../rules/terms { Peril }

// A stray click outside would lose a half-filled form, so only Cancel and Escape close it.
pub view Editor(
  title: Str,
  problem: Text?,
  can_delete: Bool,
  children: view(),
  on.save,
  on.delete,
  on.close,
) {
  <dialog.AlertDialog class="editor" aria-label={title} on.close={on.close()}>
    <form on.submit={on.save()}>
      <h2>{title}</h2>
      children()
      <footer>
        if problem is some(message) { <p class="alert danger" role="alert">{message}</p> }
        if can_delete {
          <button type="button" class="ghost remove" on.click={on.delete()}>"Delete"</button>
        }
        <button type="button" on.click={on.close()}>"Cancel"</button>
        <button class="primary">"Save"</button>
      </footer>
    </form>
  </dialog.AlertDialog>
}

// Spaces are only trimmed at the end, since the next word may be still to come.
pub view WordsField(which: Words, label: Str) {
  live words = desk.comparison.words(which)

  if which == :advice {
    <textarea
      rows="1"
      aria-label={label}
      value={@words}
      on.focus={desk.enter_field()}
      on.input={desk.set_words(which, value)}
      on.change={desk.set_words(which, value.trim())}
    ></textarea>
  } else {
    <input
      aria-label={label}
      value={@words}
      on.focus={desk.enter_field()}
      on.input={desk.set_words(which, value)}
      on.change={desk.set_words(which, value.trim())}
    />
  }
}

pub view PerilToggles(legend: Str, edit perils: List<Peril>) {
  <fieldset class="toggles">
    <legend>{legend}</legend>
    <Toggle label="Any peril" is_on={@perils.is_empty()} on.toggle={@perils = []}/>
    for peril in Peril.all {
      <Toggle
        label={peril.label}
        is_on={@perils.has(peril)}
        on.toggle={@perils = toggled(Peril.all, @perils, peril, value)}
      />
    }
  </fieldset>
}

pub view Toggle(label: Str, is_on: Bool, on.toggle: Bool) {
  <label><input type="checkbox" checked={is_on} on.change={on.toggle(checked)}/>{label}</label>
}
