// Enters, corrects or clears a recorded visit's offset. Both fields go in together, as one step.
import widgets/dialog
import ../rules/offset { Entry, Offset }
import ../rules/visit { Visit }
import ../session
import ./offset_fields { OffsetFields }

pub view OffsetDialog(record: [Visit], index: Int, on.close) {
  var entry = Entry.showing(record[index].offset)
  var problem: Text? = none

  fn save(offset: Offset?) {
    session.apply(:amend(index, :offset(offset), record))
    on.close()
  }

  fn submit() {
    save(@entry.read()) catch bad { @problem = bad.reason }
  }

  title = "Offset of {record[index].star.name}, number {index + 1}"

  <dialog.AlertDialog aria-label={title} on.close={on.close()}>
    <form on.submit={submit()}>
      <h2>{title}</h2>
      <OffsetFields id="edited" entry={edit @entry} on.input={@problem = none}/>
      <small class="muted">
        "How far the telescope was moved to center the star, in arcseconds on the sky. "
        "Across is toward greater azimuth."
      </small>
      if @problem is some(reason) { <p class="alert danger" role="alert">{reason}</p> }
      <footer>
        <button type="button" class="ghost" on.click={save(none)}>"Clear the offset"</button>
        <button type="button" on.click={on.close()}>"Cancel"</button>
        <button class="primary">"Save"</button>
      </footer>
    </form>
  </dialog.AlertDialog>
}
