// The calendar's buttons for a file of the player's progress.
import ../backup { file_name, file_text }
import ../game
import ../save

pub view FileButtons() {
  <div class="files">
    <button on.click={save_to_file()}>"Save to a file"</button>
  </div>
}

action save_to_file() {
  skip if running

  await save.wait_for_recovery()
  save.read_again()
  text = file_text(save.progress, save.visits, game.here)
  Files.download(Files.from_bytes(file_name, "application/json", text))
}
