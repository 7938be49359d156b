// The two fields of an offset. They hold text, since a number field would pass off a bad number as
// a blank, and a phone's number pad may have no minus sign.
import ../rules/offset { Entry }
import ../wording { arcsecond_sign }

pub view OffsetFields(id: Literal, edit entry: Entry, ...div) {
  <div class="offset" ...>
    <Field id="{id}-across" label="Across" text={edit @entry.across}/>
    <Field id="{id}-up" label="Up" text={edit @entry.up}/>
  </div>
}

view Field(label: Str, edit text: Text, ...input) {
  <label>
    {label}
    <span class="input">
      <input aria-label={label} autocomplete="off" spellcheck="false" value={edit @text} .../>
      <span>{arcsecond_sign}</span>
    </span>
  </label>
}
