// Loads readings that are pasted or in a file, or invents new ones.
import icons { Icon }
import uploads
import widgets/dialog
import widgets/toasts
import ../rules/loading/levels { Unit }
import ../rules/loading/messages
import ../rules/loading/readings_text
import ../rules/study { Source }
import ../state/desk

const example = "2024-01-31 18:00, 112\n2024-01-31 18:10, 118\n2024-01-31 18:20, 121\n…"

data ChosenFile { name: Text, text: Text }

// These outlast the dialog, so that closing it by mistake doesn't lose a long paste.
var name = ""
var pasted = ""
var unit = Unit.centimetres

// A file's text stays out of the field, which would be slow with years of readings in it.
var file: ChosenFile? = none

// Fails, and changes nothing, if the readings can't be used.
fn load_readings() {
  claim before desk.load(source) { Source.of returned source }
  claim before Source.of(_, record) {
    any readings_text.parse(_, _) returned found { found.record == record }
  }

  parsed = readings_text.parse(@file?.text else @pasted, @unit)
  title = if @name.is_blank() { @file?.name else "Pasted readings" } else { @name.trim() }
  desk.load(Source.of(title, parsed.record))
  (@name, @pasted, @file) = ("", "", none)
  toasts.show(messages.summary(parsed), kind: :success)
}

pub view LoadDialog(on.close) {
  var problem: Text? = none

  action choose(files: List<File>) {
    restart if running

    chosen = files.first() else return
    text = await Files.read_text(chosen) else {
      @problem = "That file isn’t UTF-8 text."
      return
    }

    (@file, @problem) = (ChosenFile { name: Files.name(chosen), text }, none)
  }

  action submit() {
    skip if running

    // The button has to be drawn as busy before the long work begins.
    await sleep(30ms)
    load_readings() catch e {
      @problem = messages.refusal(e)
      return
    }

    on.close()
  }

  fn invent() {
    desk.invent_another()
    on.close()
  }

  <dialog.Dialog
    class="load"
    aria-labelledby="load-title"
    aria-describedby="load-notice"
    on.close={on.close()}
  >
    <h2 id="load-title">"Load sea levels"</h2>
    <p id="load-notice">
      "Loading or inventing a record replaces the open study, "
      <strong>{desk.source.title()}</strong>
      ". Undo brings it back only until the page is reloaded."
    </p>
    <form on.submit={submit()} on.input={@problem = none}>
      <uploads.DropZone on.files={choose(value)}>
        <ReadingsField/>
        <uploads.FileButton
          class="small"
          accept=".csv,.txt,.tsv,.dat,text/*"
          multiple={false}
          on.files={choose(value)}
        >
          <Icon name={icons.file_up}/>"Choose a file"
        </uploads.FileButton>
      </uploads.DropZone>
      <NameAndUnit/>
      if @problem is some(sentence) { <p class="alert danger" role="alert">{sentence}</p> }
      <footer>
        <button type="button" class="ghost" on.click={invent()}>
          <Icon name={icons.dices}/>"Invent a record"
        </button>
        <button type="button" on.click={on.close()}>"Cancel"</button>
        <button
          class="primary"
          aria-busy={submit.running}
          disabled={choose.running or (@file is none and @pasted.is_blank())}
        >
          "Separate"
        </button>
      </footer>
    </form>
  </dialog.Dialog>
}

view ReadingsField() {
  if @file is some(chosen) {
    <p class="chosen-file">
      <strong>{chosen.name}</strong>
      <button type="button" class="link" on.click={@file = none}>"Paste instead"</button>
    </p>
  } else {
    <textarea
      aria-label="Readings"
      autofocus
      spellcheck="false"
      placeholder={example}
      value={edit @pasted}
    ></textarea>
  }
  <small>
    "Each line has a date, a time and a level, at least once an hour. 31-01-2024 and decimal commas work too. A blank, NaN or -999 is a missing reading. Nothing leaves this device."
  </small>
}

view NameAndUnit() {
  <div class="row">
    <label>"Name" <input maxlength="60" placeholder="Hoek van Holland" value={edit @name}/></label>
    <label>
      "Unit"
      <select value={edit @unit}>
        for choice in Unit.all { <option value={choice.name}>{choice.label}</option> }
      </select>
    </label>
  </div>
}
