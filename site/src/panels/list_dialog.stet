// Takes a star list that's pasted, dropped or opened.
import uploads
import widgets/dialog
import widgets/toasts
import ../rules/invented
import ../rules/sky { Star }
import ../rules/star_list
import ../session

const example = "Sirius, 06:45:09, -16:42:58, -1.5\nCanopus, 95.988, -52.696"

// This outlasts the dialog, so that closing it doesn't lose what's been typed.
var text = ""

pub view ListDialog(on.close) {
  var problem: Text? = none

  fn use_stars(stars: [Star]) {
    session.apply(:use_stars(stars))
    toasts.show("The list now has {stars.size.with_noun("star", "stars")}.", kind: :success)
    on.close()
  }

  fn submit() {
    use_stars(star_list.read(@text)) catch bad { @problem = bad.reason }
  }

  action open_file(file: File) {
    restart if running

    if await Files.read_text(file) is some(contents) {
      (@text, @problem) = (contents, none)
    } else {
      @problem = "That file isn't UTF-8 text."
    }
  }

  <dialog.AlertDialog aria-label="Change the star list" on.close={on.close()}>
    <form on.submit={submit()}>
      <h2>"Change the star list"</h2>
      <label>
        "One star to a line"
        <textarea
          aria-label="One star to a line"
          spellcheck="false"
          placeholder={example}
          value={edit @text}
          on.input={@problem = none}
        ></textarea>
        <small>
          "Give its name, its J2000 right ascension and declination, and its magnitude if you like. "
          "A right ascension with colons is in hours, and a plain number is in degrees. "
          "A header can name that column ra_hours or ra_deg, to give the unit of its plain numbers. "
          "It can call the others name, dec or dec_deg, and mag."
        </small>
      </label>
      <uploads.DropZone on.files={for file in value { open_file(file) }}>
        <uploads.FileButton
          accept=".csv,.tsv,.txt"
          multiple={false}
          on.files={for file in value { open_file(file) }}
        >
          "Open a file"
        </uploads.FileButton>
        <small class="muted">" or drop one here"</small>
      </uploads.DropZone>
      if @problem is some(reason) { <p class="alert danger" role="alert">{reason}</p> }
      <footer>
        <button type="button" class="ghost" on.click={use_stars(invented.stars())}>
          "Use invented stars"
        </button>
        <button type="button" on.click={on.close()}>"Cancel"</button>
        <button class="primary">"Use this list"</button>
      </footer>
    </form>
  </dialog.AlertDialog>
}
