// Where the head tutor loads the sample school, and clears it again.
import router
import widgets/dialog
import ../../src/sample
import ./creature_art { CreatureArt }
import ./layout { Field }

pub view LoadSample() {
  <form
    class="card"
    on.submit={
      await Server.sample.load(form)
      router.push("/")
    }
  >
    <div class="row">
      <CreatureArt creature={:porpara}/>
      <hgroup>
        <h2>"Try it on a sample school first"</h2>
        <p>
          "It has four teams, twelve learners, three tutors and a month of lessons. You can clear it later."
        </p>
      </hgroup>
    </div>
    <Field
      label="A password for the sample people"
      name="password"
      type="password"
      required
      autocomplete="new-password"
    />
    <footer><button class="primary">"Load the sample school"</button></footer>
  </form>
}

pub view ClearSample() {
  action clear() {
    skip if running

    detail = "Every team, learner, lesson and habit will be deleted, and so will the sample tutors."
    if await dialog.confirm(
      "Clear the sample school?",
      detail: detail,
      accept: "Clear",
      is_destructive: true,
    ) {
      await Server.sample.clear()
    }
  }

  <div class="card stack">
    <hgroup>
      <h2>"This is the sample school"</h2>
      <p>
        "Sign in with any sample address below, and the password that you chose, to see what that person sees. Clear it before you invite real learners."
      </p>
    </hgroup>
    <div><button on.click={clear()}>"Clear the sample school"</button></div>
  </div>
}
