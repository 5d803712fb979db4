import site
import widgets/shortcuts { Command }
import widgets/toasts
import widgets/tooltips
import ./state/desk
import ./state/pointer
import ./views/high_waters_card { HighWatersCard }
import ./views/masthead { Masthead }
import ./views/notes { Notes }
import ./views/ranking_table { RankingCard }
import ./views/sea_card { SeaCard }
import ./views/storm_card { StormCard }
import ./views/tide_card { TideCard }

const config = site.Config { base: "./", wasm: ["site/src/rules/tide"] }

type Shortcut = undo | redo | abandon

const commands = [
  Command { id: Shortcut.undo, label: "Undo", keys: "mod+z" },
  Command { id: Shortcut.redo, label: "Redo", keys: "mod+shift+z" },
  Command { id: Shortcut.abandon, label: "Abandon a drag", keys: "escape" },
]

fn run(shortcut: Shortcut) {
  match shortcut {
    :undo => desk.step_back()
    :redo => desk.step_forward()
    :abandon => pointer.abandon()
  }
}

view Page() {
  var listener = shortcuts.Listener()

  // A field keeps its own Undo.
  <div
    class="page"
    on.keydown={
      if not event.in_text_field and @listener.press(event, commands) is some(id) { run(id) }
    }
  >
    <Masthead/>
    if desk.is_saved_unreadable {
      <p class="alert warning" role="alert">
        "Your saved work couldn’t be read, so this is an invented record."
      </p>
    }
    <main>
      <SeaCard/>
      <StormCard/>
      <RankingCard/>
      <HighWatersCard/>
      <TideCard/>
    </main>
    <Notes/>
    <toasts.ToastList/>
    <tooltips.Tooltips/>
  </div>
}
