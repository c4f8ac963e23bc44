// The list of villages, where the committee also adds them.
import ../../src/account
import ../../src/villages
import ./layout { Field, Shell }

view VillagesScreen() at "/" in Shell {
  live me = await Server.account.me()
  live all = await Server.villages.list()

  <title>"Villages"</title>
  <h1>"Villages"</h1>
  <ul class="list">
    for village in @all {
      <li>"{village.details.name}: {village.details.households} households"</li>
    }
  </ul>
  if @me.is_committee {
    <form
      class="card"
      on.submit={
        _ = await Server.villages.add(form)
        form.reset()
      }
    >
      <Field label="Name" name="name" required autocomplete="off"/>
      <Field label="Households" name="households" inputmode="numeric" required/>
      <button class="primary">"Add village"</button>
    </form>
  }
}
