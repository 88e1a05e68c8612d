// The calendar's buttons for a file of the player's progress.
import uploads
import ../backup { backup_in, file_name, file_text }
import ../game
import ../save

pub view FileButtons(on.load) {
  var is_refused = false

  action load(file: File) {
    restart if running

    @is_refused = false
    text = await Files.read_text(file)
    backup = backup_in(text else "") else {
      @is_refused = true
      return Window.scroll_into_view("refusal")
    }

    // What a crash took would otherwise come back over the file's progress.
    await save.wait_for_recovery()
    game.carry_on_from(backup)
    await on.load()
  }

  <div class="files">
    <button on.click={save_to_file()}>"Save to a file"</button>
    <uploads.FileButton
      accept=".json,application/json"
      multiple={false}
      on.files={for file in value { load(file) }}
    >
      "Load from a file"
    </uploads.FileButton>
  </div>
  if @is_refused {
    <p id="refusal" class="danger" role="alert">"That file couldn't be read."</p>
  }
}

action save_to_file() {
  skip if running

  await save.wait_for_recovery()
  save.read_again()
  text = file_text(save.progress, save.visits, game.here)
  Files.download(Files.from_bytes(file_name, "application/json", text))
}
