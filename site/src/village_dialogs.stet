// The committee's forms for adding a village and changing one.
import editing { Draft }
import text_search
import widgets/combobox { Option }
import widgets/dialog { Dialog }
import ../../src/people
import ../../src/villages { Details, ListedVillage }
import ./layout { DialogButtons, Field }

pub view NewVillageDialog(on.close) {
  var draft = Draft<Details>.blank()

  <Dialog aria-label="New village" on.close={on.close()}>
    <form
      edits={edit @draft}
      key={0}
      on.submit={
        _ = await Server.villages.add(form)
        on.close()
      }
    >
      <h2>"New village"</h2>
      <VillageFields village={edit @draft} representative={none}/>
      <DialogButtons accept="Add village" on.cancel={on.close()}/>
    </form>
  </Dialog>
}

pub view EditVillageDialog(village: ListedVillage, on.close) {
  var draft = Draft.of(village.details)
  live representative = village.details.representative_id.map(id => Option {
    value: id,
    label: village.representative else "",
  })

  <Dialog aria-label="Edit village" on.close={on.close()}>
    <form
      edits={edit @draft}
      key={village.id}
      on.submit={
        await Server.villages.update(village.id, form)
        on.close()
      }
    >
      <h2>"Edit {village.details.name}"</h2>
      <VillageFields village={edit @draft} representative={@representative}/>
      <label>
        <input type="checkbox" role="switch" checked={edit @draft.is_paused}/>
        "Pause, and offer it no meat for now"
      </label>
      <p class="muted">"Every member can see these changes in the record."</p>
      <DialogButtons accept="Save" on.cancel={on.close()}/>
    </form>
  </Dialog>
}

view VillageFields(edit village: Draft<Details>, representative: Option?) {
  var search = ""
  live candidates = Server.people.candidates()
  live options = @candidates.map(all => {
    all
      .map(person => Option { value: person.id, label: "{person.name} ({person.email})" })
      .filter(option => text_search.contains(option.label, @search))
  })

  <Field label="Name" value={edit @village.name} required autocomplete="off" autofocus/>
  <Field label="Households" value={edit @village.households} inputmode="numeric" required/>
  <div>
    <label>
      "Representative"
      <combobox.SelectField
        value={edit @village.representative_id}
        options={@options}
        saved={representative}
        placeholder="Search the members"
        no_options="No member has that name."
        on.search={@search = value}
      />
    </label>
  </div>
}
