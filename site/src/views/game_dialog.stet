// Every dialog should be one of these, so that it has Close and the guard against a double click.
import widgets/dialog
import ./shield

// `summary` goes in the top row, between the title and Close.
pub view GameDialog(title: Str, summary: view(), children: view(), on.close, ...dialog) {
  <dialog.Dialog aria-label={title} on.close={on.close()} on.click={shield.raise(event)} ...>
    <header>
      <h2>{title}</h2>
      summary()
      <button on.click={on.close()}>"Close"</button>
    </header>
    children()
  </dialog.Dialog>
}
