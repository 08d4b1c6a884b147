// The dialogs in which the head tutor invites someone, edits a learner or corrects an address.
import editing { Draft }
import widgets/dialog { Dialog }
import widgets/toasts
import ../../share/level { Level }
import ../../src/learners { Details }
import ../../src/people { Person }
import ../../src/teams { Team }
import ./layout { Field, FormButtons }

pub view InviteTutor(on.close) {
  <Dialog aria-label="Invite a tutor" on.close={on.close()}>
    <form
      on.submit={
        await Server.people.invite_tutor(form)
        await on.close()
      }
    >
      <h2>"Invite a tutor"</h2>
      <Field label="Name" name="name" required autofocus autocomplete="off"/>
      <EmailField/>
      <FormButtons submit="Send invitation" on.cancel={on.close()}/>
    </form>
  </Dialog>
}

pub view InviteLearner(all_teams: [Team], on.close) {
  var draft = Draft<Details>.blank()

  <Dialog aria-label="Invite a learner" on.close={on.close()}>
    <form
      edits={edit @draft}
      key={1}
      on.submit={
        await Server.people.invite_learner(form)
        await on.close()
      }
    >
      <h2>"Invite a learner"</h2>
      <LearnerFields learner={edit @draft} all_teams={all_teams}/>
      <EmailField/>
      <FormButtons submit="Send invitation" on.cancel={on.close()}/>
    </form>
  </Dialog>
}

pub view LearnerEditor(id: Str, details: Details, all_teams: [Team], on.close) {
  var draft = Draft.of(details)

  <Dialog aria-label="Edit a learner" on.close={on.close()}>
    <form
      edits={edit @draft}
      key={id}
      on.submit={
        await Server.learners.update(id, form)
        await on.close()
      }
    >
      <h2>"Edit a learner"</h2>
      <LearnerFields learner={edit @draft} all_teams={all_teams}/>
      <small class="muted">"A learner who changes team takes their points along."</small>
      <FormButtons submit="Save" on.cancel={on.close()}/>
    </form>
  </Dialog>
}

pub view AddressEditor(person: Person, on.close) {
  var draft = Draft.of(person.email)

  <Dialog aria-label="Correct an address" on.close={on.close()}>
    <form
      edits={edit @draft}
      key={person.id}
      on.submit={
        await Server.people.correct_address(person.id, form)
        toasts.show("A new link is on its way to {@draft.text()}.")
        await on.close()
      }
    >
      <h2>"Correct {person.name}'s address"</h2>
      <Field label="Email" type="email" value={edit @draft} required autofocus autocomplete="off"/>
      <small class="muted">
        "A new link goes to this address, and their earlier links stop working."
      </small>
      <FormButtons submit="Save and send link" on.cancel={on.close()}/>
    </form>
  </Dialog>
}

view EmailField() {
  <Field label="Email" name="email" type="email" required autocomplete="off"/>
  <small class="muted">
    "They get a link to choose a password. Each person needs an address of their own."
  </small>
}

view LearnerFields(edit learner: Draft<Details>, all_teams: [Team]) {
  <Field label="Name" value={edit @learner.name} required autofocus autocomplete="off"/>
  <label>
    "Level"
    <select value={edit @learner.level}>
      for level in Level.all { <option value={level}>{level.label}</option> }
    </select>
  </label>
  <label>
    "Team"
    <select value={edit @learner.team_id} required>
      <option value="">"Choose a team"</option>
      for team in all_teams { <option value={team.id}>{team.details.name}</option> }
    </select>
  </label>
}
