// The form that a ranger fills in at the scale, once for each portion.
import icons { Icon }
import text_search
import widgets/combobox { Combobox }
import ../../src/drafts
import ./layout { Field }

const usual_cuts: List<Text> = [
  "Backstrap", "Brisket", "Fillet", "Flank", "Heart", "Hindquarter", "Liver", "Neck", "Ribs",
  "Rump", "Shank", "Shoulder", "Stewing meat", "Tongue", "Tripe",
]

pub view PortionForm(draft_id: Str) {
  var cut = ""
  live suggestions = usual_cuts.filter(it => text_search.contains(it, @cut))

  // allow(unchecked-edit): This only adds portions, and its one default is a count of 1.
  <form
    class="card"
    on.submit={
      await Server.drafts.add_portions(draft_id, form)
      form.reset()
      @cut = ""
      Window.focus("cut")
    }
  >
    <div class="cut">
      <label>
        "Cut"
        <Combobox
          id="cut"
          name="cut"
          required
          text={@cut}
          options={@suggestions}
          on.input={@cut = value}
          on.pick={@cut = value}
        >
          view row(suggestion) { {suggestion} }
        </Combobox>
      </label>
    </div>
    <Field label="Kilograms each" name="weight" inputmode="decimal" required autocomplete="off"/>
    <Field label="How many" name="count" inputmode="numeric" value="1" required autocomplete="off"/>
    <div class="row finish">
      <label><input type="checkbox" name="is_prized"/> "Prized cut"</label>
      <button><Icon name={icons.plus}/>"Add"</button>
    </div>
  </form>
}
