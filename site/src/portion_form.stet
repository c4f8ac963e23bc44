// The form that a ranger fills in at the scale, once for each portion.
import icons { Icon }
import text_search
import widgets/combobox { Combobox }
import ../../src/drafts
import ./layout { Field }

const usual_cuts: List<Text> = [
  "Backstrap", "Brisket", "Fillet", "Flank", "Heart", "Hindquarter", "Liver", "Neck", "Ribs",
  "Rump", "Shank", "Shoulder", "Stewing meat", "Tongue", "Tripe",
]

// Whether the form has a cut or a weight that hasn't been added, and whether that has stopped
// Offer.
pub type Unadded = nothing | typed | stopped_offer

pub view PortionForm(draft_id: Str, edit unadded: Unadded) {
  var cut = ""
  var kilograms = ""
  live suggestions = usual_cuts.filter(it => text_search.contains(it, @cut))

  fn set_typed(new_cut: Text, new_kilograms: Text) {
    (@cut, @kilograms) = (new_cut, new_kilograms)
    if @cut.is_blank() and @kilograms.is_blank() {
      @unadded = :nothing
    } else if @unadded is :nothing {
      @unadded = :typed
    }
  }

  // allow(unchecked-edit): This only adds portions, and its one default is a count of 1.
  <form
    id="portion"
    class="card"
    on.submit={
      await Server.drafts.add_portions(draft_id, form)
      form.reset()
      set_typed("", "")
      Window.focus("cut")
    }
  >
    if @unadded is :stopped_offer {
      <p class="alert warning" role="alert">
        "A portion hasn't been added. Press Add, or empty the cut and the kilograms."
      </p>
    }
    <div class="cut">
      <label>
        "Cut"
        <Combobox
          id="cut"
          name="cut"
          required
          text={@cut}
          options={@suggestions}
          on.input={set_typed(value, @kilograms)}
          on.pick={set_typed(value, @kilograms)}
        >
          view row(suggestion) { {suggestion} }
        </Combobox>
      </label>
    </div>
    <Field
      label="Kilograms each"
      name="weight"
      inputmode="decimal"
      required
      autocomplete="off"
      on.input={set_typed(@cut, value)}
    />
    <Field label="How many" name="count" inputmode="numeric" value="1" required autocomplete="off"/>
    <div class="row finish">
      <label><input type="checkbox" name="is_prized"/> "Prized cut"</label>
      <button><Icon name={icons.plus}/>"Add"</button>
    </div>
  </form>
}
