// The calendar's buttons for a file of the player's progress.
import uploads
import ../backup { backup_in, file_name, file_text }
import ../game
import ../save

pub view FileButtons(on.load) {
  var is_refused = false

  action load(file: File) {
    restart if running

    @is_refused = false
    if await load_from(file) { return await on.load() }
    @is_refused = true
    Window.scroll_into_view("refusal")
  }

  <div class="files">
    <button on.click={save_to_file()}>"Save to a file"</button>
    <uploads.FileButton
      accept=".json,application/json"
      multiple={false}
      on.files={for file in value { load(file) }}
    >
      "Load from a file"
    </uploads.FileButton>
  </div>
  if @is_refused {
    <p id="refusal" class="danger" role="alert">"That file couldn't be read."</p>
  }
}

action save_to_file() {
  skip if running

  claim never uses Storage.set

  await save.wait_for_recovery()
  save.read_again()
  text = file_text(save.diary, save.travels, game.here)
  Files.download(Files.from_bytes(file_name, "application/json", text))
}

// Returns false if the file is refused.
fn load_from(file: File) -> Bool {
  claim never uses Storage.set except [game.carry_on_from]

  text = await Files.read_text(file) else return false
  backup = backup_in(text) else return false

  // What a crash took would otherwise come back over the file's progress.
  await save.wait_for_recovery()
  game.carry_on_from(backup)
  true
}
