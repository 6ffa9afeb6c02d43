// Asks why, before something is refused or called off.
import widgets/dialog
import ../../src/rows/resident { Reason }

pub view ReasonDialog(title: Str, detail: Str, accept: Str, on.confirm: Reason, on.close) {
  fn send(reason: Reason) { await on.confirm(reason) }

  <dialog.AlertDialog aria-label={title} on.close={on.close()}>
    <form
      on.submit={
        await send(form)
        on.close()
      }
    >
      <h2>{title}</h2>
      <p class="muted">{detail}</p>
      <div><label>"Reason" <textarea name="reason" required autofocus></textarea></label></div>
      <footer>
        <button type="button" on.click={on.close()}>"Go back"</button>
        <button class="danger">{accept}</button>
      </footer>
    </form>
  </dialog.AlertDialog>
}
