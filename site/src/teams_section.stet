// The head tutor's list of teams, with a dialog to add or edit one.
import calls
import editing { Draft }
import icons { Icon }
import widgets/dialog
import ../../share/team_color { TeamColor }
import ../../src/teams { Details, Team }
import ./layout { Field, FormButtons }

pub view TeamsSection(all_teams: [Team]) {
  var is_adding = false

  <section>
    <header>
      <h2>"Teams"</h2>
      <button on.click={@is_adding = true}><Icon name={icons.plus}/>"Add a team"</button>
    </header>
    if all_teams.is_empty() {
      <p class="empty">"Add a few teams first, and then invite learners to them."</p>
    }
    <ul class="team-tiles">
      for team in all_teams { <TeamTile team={team}/> }
    </ul>
    if @is_adding { <NewTeam on.close={@is_adding = false}/> }
  </section>
}

view TeamTile(team: Team) {
  live name = team.details.name
  live decision = calls.deciding_on(team)
  var is_editing = false

  <li class="team-{team.details.color.name}">
    <strong>{@name}</strong>
    <button class="ghost icon" aria-label="Edit {@name}" on.click={@is_editing = true}>
      <Icon name={icons.pencil}/>
    </button>
    <button
      class="ghost icon"
      aria-label="Remove {@name}"
      on.click={
        if await dialog.confirm("Remove {@name}?", accept: "Remove", is_destructive: true) {
          await Server.teams.remove(@decision.seen)
        }
      }
    >
      <Icon name={icons.trash}/>
    </button>
    if @is_editing { <TeamEditor team={team} on.close={@is_editing = false}/> }
  </li>
}

view NewTeam(on.close) {
  var draft = Draft<Details>.blank()

  <dialog.Dialog aria-label="Add a team" on.close={on.close()}>
    <form
      edits={edit @draft}
      key={1}
      on.submit={
        _ = await Server.teams.add(form)
        await on.close()
      }
    >
      <h2>"Add a team"</h2>
      <TeamFields team={edit @draft} on.cancel={on.close()}/>
    </form>
  </dialog.Dialog>
}

view TeamEditor(team: Team, on.close) {
  var draft = Draft.of(team.details)

  <dialog.Dialog aria-label="Edit a team" on.close={on.close()}>
    <form
      edits={edit @draft}
      key={team.id}
      on.submit={
        await Server.teams.update(team.id, form)
        await on.close()
      }
    >
      <h2>"Edit a team"</h2>
      <TeamFields team={edit @draft} on.cancel={on.close()}/>
    </form>
  </dialog.Dialog>
}

view TeamFields(edit team: Draft<Details>, on.cancel) {
  <Field label="Team name" value={edit @team.name} required autofocus/>
  <fieldset class="swatches">
    <legend>"Color"</legend>
    for color in TeamColor.all {
      <label class="team-{color.name}">
        <input type="radio" value={color} checked={edit @team.color}/>
        {color.name}
      </label>
    }
  </fieldset>
  <FormButtons submit="Save" on.cancel={on.cancel()}/>
}
