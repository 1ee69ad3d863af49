import browser
import uploads
import widgets/dialog
import ../changes
import ../examples { Example }
import ../rules/editing { refuse }
import ../rules/job { Job }
import ../spreadsheet
import ../state

pub view ImportDialog(on.close) {
  var problem = ""

  action load(file: File) {
    restart if running

    text = await Files.read_text(file)
    fleet = spreadsheet.read_fleet(
      text else refuse("Save the file as CSV, in UTF-8."),
      state.now.fill_limit,
      state.now.needs_cover,
    ) catch refusal {
      @problem = refusal.sentence
      return
    }

    changes.open(Job(fleet))
    await on.close()
  }

  <dialog.Dialog aria-label="Import a spreadsheet" on.close={on.close()}>
    <div class="stack">
      <h2>"Import a spreadsheet"</h2>
      <p>
        "Use a CSV file with the same columns as the sample, and a row for each host and machine."
      </p>
      <p>
        "A machine's demand is one number, a peak and a shape such as " <code>"6 office"</code>
        ", or 24 numbers with spaces between. Put semicolons between its backups. A machine can have the flag "
        <code>"pinned"</code>
        ", and a host "
        <code>"keep"</code> ", "
        <code>"retire"</code>
        " or "
        <code>"off"</code> "."
      </p>
      <p>
        "A row such as " <code>"setting,fill_limit,,,,,80%"</code>
        " sets the fill limit. A file without one takes the page's limit, which is {state.now.fill_limit}%."
      </p>
      <p>
        "The row "
        <code>"setting,survive_host_loss,,,,,yes"</code>
        " ticks \"Survive the loss of any one host\", and "
        <code>"no"</code>
        " unticks it. A file without that row leaves the box as it is, which is {if state.now.needs_cover { "ticked" } else { "unticked" }}."
      </p>
      <uploads.DropZone class="empty" on.files={if value.first() is some(file) { load(file) }}>
        <uploads.FileButton
          class="primary"
          accept=".csv,.tsv,.txt"
          multiple={false}
          on.files={for file in value { load(file) }}
        >
          "Choose a file"
        </uploads.FileButton>
        "or drop one here"
      </uploads.DropZone>
      if not @problem.is_empty() { <p class="alert danger" role="alert">{@problem}</p> }
      <div class="row">
        <button
          class="link"
          on.click={Files.download(File([Example.server_room.sheet], "sample.csv"))}
        >
          "Download a sample"
        </button>
        <button class="end" on.click={on.close()}>"Cancel"</button>
      </div>
    </div>
  </dialog.Dialog>
}
