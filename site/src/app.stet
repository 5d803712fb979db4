import site
import widgets/shortcuts { Command }
import widgets/toasts
import widgets/tooltips
import ./rules/loading/screening
import ./rules/study { Study }
import ./state/desk
import ./state/pointer
import ./views/high_waters_card { HighWatersCard }
import ./views/load_dialog
import ./views/masthead { Masthead }
import ./views/notes { Notes }
import ./views/ranking_table { RankingCard }
import ./views/rise_card { RiseCard }
import ./views/sea_card { SeaCard }
import ./views/storm_card { StormCard }
import ./views/tide_card { TideCard }

const config = site.Config { base: "./", wasm: ["site/src/rules/tide"] }

// A record only comes from the load dialog's text, from a seed, or from what was open before. So no
// handler can pass off a shifted storm as one, and have it ranked.
claim never uses desk.load except [load_dialog.load_readings, desk.invent_another]
claim never uses Study.begin except [desk.load, desk.restored]
claim never uses Study.restore except [desk.restored, desk.return_to]

// Invented records and saved studies keep all of their readings.
claim never uses screening.screen except [load_dialog.load_readings]

type Shortcut = undo | redo | abandon

const commands = [
  Command { id: Shortcut.undo, label: "Undo", keys: "mod+z" },
  Command { id: Shortcut.redo, label: "Redo", keys: "mod+shift+z" },
  Command { id: Shortcut.abandon, label: "Abandon a drag", keys: "escape" },
]

fn run(shortcut: Shortcut) {
  match shortcut {
    :undo => desk.step_back()
    :redo => desk.step_forward()
    :abandon => pointer.abandon()
  }
}

view Page() {
  var listener = shortcuts.Listener()

  // A field keeps its own Undo.
  <div
    class="page"
    on.keydown={
      if not event.in_text_field and @listener.press(event, commands) is some(id) { run(id) }
    }
  >
    <Masthead/>
    if desk.is_saved_unreadable {
      <p class="alert warning" role="alert">
        "Your saved work couldn’t be read, so this is an invented record."
      </p>
    }
    <main>
      <SeaCard/>
      <StormCard/>
      <RankingCard/>
      <HighWatersCard/>
      <TideCard/>
      <RiseCard/>
    </main>
    <Notes/>
    <toasts.ToastList/>
    <tooltips.Tooltips/>
  </div>
}
