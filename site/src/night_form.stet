// The dialogs in which a host plans a night, and changes its details.
import editing { Draft }
import widgets/dialog { Dialog }
import ../../src/planning { Details }
import ./layout { Field }

pub view PlanDialog(on.close) {
  <Dialog aria-label="Plan a night" on.close={on.close()}>
    <form
      on.submit={
        _ = await Server.planning.plan(form)
        on.close()
      }
    >
      <h2>"Plan a night"</h2>
      <Field label="Where" name="place" placeholder="Sam's kitchen" required autofocus/>
      <div class="columns pair">
        <Field label="Date" name="date" type="date" required/>
        <Field label="First deal" name="starts" type="time" value="19:30" required/>
      </div>
      <Field label="Starting bounty" name="stake" inputmode="numeric" value="100" required/>
      <footer>
        <button type="button" on.click={on.close()}>"Cancel"</button>
        <button class="primary">"Put it on the calendar"</button>
      </footer>
    </form>
  </Dialog>
}

pub view DetailsDialog(night_id: Str, details: Details, on.close) {
  var draft = Draft.of(details)

  <Dialog aria-label="Edit details" on.close={on.close()}>
    <form
      edits={edit @draft}
      key={night_id}
      on.submit={
        await Server.planning.update(night_id, form)
        on.close()
      }
    >
      <h2>"Edit details"</h2>
      <Field label="Where" value={edit @draft.place} required autofocus/>
      <div class="columns pair">
        <Field label="Date" type="date" value={edit @draft.date} required/>
        <Field label="First deal" type="time" value={edit @draft.starts} required/>
      </div>
      <Field label="Starting bounty" inputmode="numeric" value={edit @draft.stake} required/>
      <footer>
        <button type="button" on.click={on.close()}>"Cancel"</button>
        <button class="primary">"Save"</button>
      </footer>
    </form>
  </Dialog>
}
