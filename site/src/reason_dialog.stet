// Asks why someone is saying no.
import widgets/dialog { Dialog }
import ../../share/words { Reason }
import ./layout { DialogButtons }

pub view ReasonDialog(title: Str, hint: Str, verb: Str, on.send: Reason, on.close) {
  fn send(reason: Reason) {
    await on.send(reason)
    await on.close()
  }

  <Dialog aria-label={title} on.close={on.close()}>
    <h2>{title}</h2>
    <form on.submit={await send(form)}>
      <div><label>"Reason" <textarea name="reason" rows="3" autofocus></textarea></label></div>
      <small>{hint}</small>
      <DialogButtons verb={verb} on.cancel={on.close()}/>
    </form>
  </Dialog>
}
