// Compares an insurance renewal with the expiring policy, by running the same losses through both.
import widgets/dialog
import widgets/shortcuts
import widgets/tabs
import widgets/toasts
import widgets/tooltips
import ./desk
import ./rules/bakery { bakery }
import ./screens { Screen }
import ./views/changes { Changes }
import ./views/client { Client }
import ./views/coverages { Coverages }
import ./views/losses { Losses }
import ./views/options { Options }
import ./views/policy_card { PolicyCard }
import ./views/report { Report }
import ./views/top_bar { TopBar }
import ./views/verdict { Verdict }

type Shortcut = undo | redo

const commands: List<shortcuts.Command<Shortcut>> = [
  shortcuts.Command { id: :undo, label: "Undo", keys: "mod+z" },
  shortcuts.Command { id: :redo, label: "Redo", keys: "mod+shift+z" },
]

view Page() {
  var listener = shortcuts.Listener()

  <div
    class="page"
    on.keydown={
      shortcut = @listener.press(event, commands) else return
      match shortcut {
        :undo => desk.step_back()
        :redo => desk.step_forward()
      }
    }
  >
    <TopBar/>
    <tabs.Tabs
      id="screens"
      aria-label="Steps"
      items={Screen.all}
      selected={screens.current}
      on.select={screens.show(value)}
    >
      view label(screen) { {screen.label} }
    </tabs.Tabs>
    <main>
      if desk.is_unreadable {
        <p class="block alert warning" role="alert">
          "The comparison that was saved in this browser couldn't be read, so this is the example."
        </p>
      }
      <tabs.Panel id="screens">
        match screens.current {
          :policies => <PoliciesScreen/>
          _ if not desk.comparison.is_ready() => <NothingYet/>
          :changes => <ChangesScreen/>
          :losses => <Losses/>
          :report => <Report/>
        }
      </tabs.Panel>
    </main>
    <dialog.ConfirmDialog/>
    <toasts.ToastList/>
    <tooltips.Tooltips/>
  </div>
}

view PoliciesScreen() {
  <Client/>
  <div class="block policies">
    <PolicyCard side={:expiring}/>
    <PolicyCard side={:renewal}/>
  </div>
  <Options/>
}

view ChangesScreen() {
  <Verdict/>
  <Changes/>
  <section class="block">
    <h2>"Coverages, paired"</h2>
    <p class="lead">
      "Coverages are matched by what they pay for. Where a policy has several for the very same perils and items, those are matched by name first."
    </p>
    <div class="sheet"><Coverages/></div>
  </section>
}

view NothingYet() {
  <section class="block sheet nothing-yet">
    <h2>"There's nothing to compare yet"</h2>
    <p class="lead">"List what the client could lose, and enter each policy's coverages."</p>
    <div class="row">
      <button class="primary" on.click={screens.show(:policies)}>"Enter the policies"</button>
      <button on.click={top_bar.start_on(bakery(), :changes)}>"See the example"</button>
    </div>
  </section>
}
