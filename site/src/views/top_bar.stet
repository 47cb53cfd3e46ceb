// The client's name, and the buttons that act on the whole comparison.
import browser
import icons { Icon }
import uploads
import widgets/dialog
import widgets/toasts
import ../desk
import ../rules/bakery { bakery }
import ../rules/comparison { Comparison }
import ../rules/saving { file_name, read_comparison, write_comparison }
import ../screens { Screen }

// The browser keeps one comparison, so this asks before replacing any that has work in it.
pub action start_on(next: Comparison, screen: Screen) {
  skip if running

  has_work = desk.comparison != bakery() and desk.comparison != Comparison.blank()
  if has_work {
    detail = "Only one is kept in this browser. To come back to this one, cancel and save it as a file first."
    if not await dialog.confirm("Replace this comparison?", detail: detail, accept: "Replace") {
      return
    }
  }

  desk.update(it => it = next)
  screens.show(screen)
}

action open_file(file: File) {
  skip if running

  text = (await Files.read_text(file)) else ""
  if read_comparison(text) is some(opened) {
    start_on(opened, :changes)
  } else {
    toasts.show("That file isn't a saved comparison, so nothing was changed.", kind: :error)
  }
}

fn save_file() {
  Files.download(File([write_comparison(desk.comparison)], file_name(desk.comparison)))
}

pub view TopBar() {
  <header class="top">
    <h1><Icon name={icons.scale}/><span>"Like for Like"</span></h1>
    <p class="client">{desk.comparison.client}</p>
    if desk.comparison.client == bakery().client {
      <span class="badge wide-only">"A made-up example"</span>
    }
    <div class="tools">
      <button
        class="ghost icon"
        aria-label="Undo"
        data-tip="Undo"
        disabled={not desk.can_undo}
        on.click={desk.step_back()}
      >
        <Icon name={icons.undo_2}/>
      </button>
      <button
        class="ghost icon"
        aria-label="Redo"
        data-tip="Redo"
        disabled={not desk.can_redo}
        on.click={desk.step_forward()}
      >
        <Icon name={icons.redo_2}/>
      </button>
      <uploads.FileButton
        class="ghost"
        aria-label="Open a file"
        accept=".json,application/json"
        multiple={false}
        on.files={for file in value { open_file(file) }}
      >
        <Icon name={icons.folder_open}/><span class="wide-only">"Open"</span>
      </uploads.FileButton>
      <button class="ghost" aria-label="Save as a file" on.click={save_file()}>
        <Icon name={icons.download}/><span class="wide-only">"Save"</span>
      </button>
      <button aria-label="New comparison" on.click={start_on(Comparison.blank(), :policies)}>
        <Icon name={icons.file_plus}/><span class="wide-only">"New comparison"</span>
      </button>
    </div>
  </header>
}
