// The forms that add a party and change one.
import editing { Draft }
import router
import ../../src/parties { Plan }
import ./layout { Field, Shell }

view NewPartyScreen() at "/parties/new" in Shell {
  var draft = Draft<Plan>.blank()

  <title>"New party"</title>
  <h1>"A new party"</h1>
  <form
    class="plan"
    edits={edit @draft}
    key={"new"}
    on.submit={
      id = await Server.parties.add(form)
      router.push("/parties/{id}")
    }
  >
    <PlanFields plan={edit @draft}/>
    <footer>
      <button type="button" on.click={router.push("/parties")}>"Cancel"</button>
      <button class="primary">"Add the party"</button>
    </footer>
  </form>
}

view EditPartyScreen(id: Text) at "/parties/{id}/edit" in Shell {
  live plan = await Server.parties.plan_of(id)
  var draft = Draft.of(@plan)

  <title>"Edit {@plan.title}"</title>
  <h1>"Edit {@plan.title}"</h1>
  <form
    class="plan"
    edits={edit @draft}
    key={id}
    on.submit={
      await Server.parties.update(id, form)
      router.push("/parties/{id}")
    }
  >
    <PlanFields plan={edit @draft}/>
    <footer>
      <button type="button" on.click={router.push("/parties/{id}")}>"Cancel"</button>
      <button class="primary">"Save"</button>
    </footer>
  </form>
}

view PlanFields(edit plan: Draft<Plan>) {
  <Field label="Party" value={edit @plan.title} placeholder="Adeyemi wedding" required/>
  <Field label="Venue" value={edit @plan.venue} placeholder="The Haven, Ikeja" required/>
  <div class="columns">
    <Field label="Day" type="date" value={edit @plan.day} required/>
    <Field label="Servers report at" type="time" value={edit @plan.report_at} required/>
    <Field label="They close at" type="time" value={edit @plan.close_at} required/>
  </div>
  <Field label="Pay for each server (₦)" inputmode="numeric" value={edit @plan.pay} required/>
  <Field
    label="Dress and other notes"
    value={edit @plan.note}
    placeholder="White shirt, black trousers"
  />
}
