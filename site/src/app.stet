// Compares an insurance renewal with the expiring policy, by running the same losses through both.
import icons { Icon }
import widgets/shortcuts
import widgets/tabs
import widgets/toasts
import widgets/tooltips
import ./desk
import ./screens { Screen }
import ./views/changes { Changes }
import ./views/client { Client }
import ./views/coverages { Coverages }
import ./views/losses { Losses }
import ./views/options { Options }
import ./views/policy_card { PolicyCard }
import ./views/report { Report }
import ./views/verdict { Verdict }

type Shortcut = undo | redo

const commands: List<shortcuts.Command<Shortcut>> = [
  shortcuts.Command { id: :undo, label: "Undo", keys: "mod+z" },
  shortcuts.Command { id: :redo, label: "Redo", keys: "mod+shift+z" },
]

view Page() {
  var listener = shortcuts.Listener()

  <div
    class="page"
    on.keydown={
      shortcut = @listener.press(event, commands) else return
      match shortcut {
        :undo => desk.step_back()
        :redo => desk.step_forward()
      }
    }
  >
    <TopBar/>
    <tabs.Tabs
      id="screens"
      aria-label="Steps"
      items={Screen.all}
      selected={screens.current}
      on.select={screens.show(value)}
    >
      view label(screen) { {screen.label} }
    </tabs.Tabs>
    <main>
      <tabs.Panel id="screens">
        match screens.current {
          :policies => <Policies/>
          :changes => <ChangesScreen/>
          :losses => <Losses/>
          :report => <Report/>
        }
      </tabs.Panel>
    </main>
    <toasts.ToastList/>
    <tooltips.Tooltips/>
  </div>
}

view ChangesScreen() {
  <Verdict/>
  <Changes/>
  <section class="block">
    <h2>"Coverages, paired"</h2>
    <p class="lead">"Coverages are matched by what they pay for, whatever they're called."</p>
    <div class="sheet"><Coverages/></div>
  </section>
}

view Policies() {
  <Client/>
  <div class="block policies">
    <PolicyCard side={:expiring}/>
    <PolicyCard side={:renewal}/>
  </div>
  <Options/>
}

view TopBar() {
  <header class="top">
    <h1><Icon name={icons.scale}/>"Like for Like"</h1>
    <p class="client">{desk.comparison.client}</p>
    <div class="tools">
      <button
        class="ghost icon"
        aria-label="Undo"
        data-tip="Undo"
        disabled={not desk.can_undo}
        on.click={desk.step_back()}
      >
        <Icon name={icons.undo_2}/>
      </button>
      <button
        class="ghost icon"
        aria-label="Redo"
        data-tip="Redo"
        disabled={not desk.can_redo}
        on.click={desk.step_forward()}
      >
        <Icon name={icons.redo_2}/>
      </button>
    </div>
  </header>
}
