// A ranger's forms for what was harvested, and when.
import editing { Draft }
import router
import widgets/dialog { Dialog }
import ../../share/namibia
import ../../src/drafts { ShownDraft }
import ../../src/state { HarvestDetails }
import ./layout { DialogButtons, Field }

pub view NewHarvestDialog(on.close) {
  var today = namibia.date(Clock.now())
  var draft = Draft<HarvestDetails>.blank().preset((edit new) => new.date.set(@today))

  <Dialog aria-label="New harvest" on.close={on.close()}>
    <form
      edits={edit @draft}
      key={0}
      on.submit={
        id = await Server.drafts.start(form)
        router.push("/harvests/drafts/{id}")
      }
    >
      <h2>"New harvest"</h2>
      <HarvestFields details={edit @draft}/>
      <DialogButtons accept="Enter the portions" on.cancel={on.close()}/>
    </form>
  </Dialog>
}

pub view EditHarvestDialog(harvest: ShownDraft, on.close) {
  var draft = Draft.of(harvest.details)

  <Dialog aria-label="Edit harvest" on.close={on.close()}>
    <form
      edits={edit @draft}
      key={harvest.id}
      on.submit={
        await Server.drafts.update(harvest.id, form)
        on.close()
      }
    >
      <h2>"Edit harvest"</h2>
      <HarvestFields details={edit @draft}/>
      <DialogButtons accept="Save" on.cancel={on.close()}/>
    </form>
  </Dialog>
}

view HarvestFields(edit details: Draft<HarvestDetails>) {
  <Field label="Animals" value={edit @details.animals} placeholder="2 oryx" required autofocus/>
  <Field label="Date" value={edit @details.date} type="date" required/>
  <Field label="Permit number" value={edit @details.permit} required/>
}
