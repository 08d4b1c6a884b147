import calls { Seen }
import test_tabs { BrowserTab, css }
import server/scenarios { TestClient, anonymous, as_user }
import ./account { signed_in }
import ./board
import ./learners
import ./lessons
import ./main { play }
import ./people
import ./people_helpers { new_tutor }
import ./readings { scores_on }
import ./sample
import ./teams { add_team }

with scenarios

// Loads the sample, and returns the head tutor.
pub fn load_sample() -> TestClient {
  head = signed_in("head")
  head.send(Server.sample.load("a-password"))
  head
}

pub fn sample_person(name: Str) -> TestClient {
  as_user(name).with_login(
    anonymous().post_call(Server.account.sign_in("{name}@sample.example", "a-password"))
  )
}

// Loads the sample, and returns Pablo's screen in a lesson of those whose names begin with these.
pub fn sample_lesson(names: [Str]) -> BrowserTab {
  (_, pablo) = (load_sample(), sample_person("pablo"))
  everyone = pablo.send(Server.learners.list())
  ids = names.flat_map(name => everyone.filter(it => it.name.starts_with(name)).map(it => it.id))
  pablo.open_tab("/lessons/{pablo.send(Server.lessons.start(ids))}")
}

test "the head tutor loads the sample, signs in as its people, and clears it" with test_tabs {
  play(() => {
    tab = signed_in("head").open_tab("/")
    tab.click("Set up the school")
    tab.type("A password for the sample people", "a-password")
    tab.click("Load the sample school")
    expect tab.texts(css(".lane h2"))
      == ["Las Tortugas", "Los Linces", "Los Pulpos", "Los Flamencos"]
    expect tab.texts(css(".score strong")) == ["8", "6", "6", "5"]
    (marta, amy) = (sample_person("marta"), sample_person("amy"))
    expect marta.send(Server.account.me()).role is :tutor
    expect amy.send(Server.account.me()).role is :learner

    tab.click("School")
    tab.click("Clear the sample school")
    tab.click("Clear")
    expect tab.is_visible("Load the sample school") and tab.count(css("tbody tr")) == 1
    expect marta.send(Server.board.standings()) fails e and e.kind is :signed_out
    _ = load_sample()
  })
}

test "the first lesson goes as README.md says" with test_tabs {
  play(() => {
    tab = load_sample().open_tab("/")
    tab.click("Sign out")
    tab.type("Email", "pablo@sample.example")
    tab.type("Password", "a-password")
    for target in ["Sign in", "Lessons", "Amy Clarke"] { tab.click(target) }
    expect tab.texts(css("#second-listener h3")) == ["Amy Clarke: Ser or estar"]
    tab.click("Start with 1 learner")
    expect scores_on(tab).has("Los Linces 6")
    tab.click("Clean: Ser or estar, Amy Clarke")
    expect scores_on(tab).has("Los Linces 7")
    expect tab.is_visible("Amy Clarke's Serestar has retired. That's a point for the team!")
  })
}

test "the sample never mixes with a real school" {
  play(() => {
    head = load_sample()
    details = learners.Details { name: "Ana", team_id: head.send(Server.teams.list())[0].id }
    expect head.send(Server.people.invite_learner(details, "ana@example.com")) fails e
      and e.message == "Clear the sample school before you invite real learners."
    head.send(Server.sample.clear())

    _ = add_team("Lobos")
    expect head.send(Server.sample.load("a-password")) fails e
      and e.message.contains("has no teams")
    expect head.send(Server.sample.clear()) fails e and e.message.contains("already been cleared")
    expect head.send(Server.teams.list()).size == 1
  })
}

test "the sample loads into a school that was set up, used for a lesson and emptied again" {
  play(() => {
    (head, team_id) = (signed_in("head"), add_team("Lobos"))
    head.send(
      Server.people.invite_learner(learners.Details { name: "Ana", team_id }, "ana@example.com")
    )
    ana_id = head.send(Server.people.list())[1].id
    _ = head.send(Server.lessons.start([ana_id]))
    head.send(Server.people.withdraw(ana_id))
    head.send(Server.teams.remove(Seen.of(head.send(Server.teams.list())[0])))
    expect load_sample().send(Server.board.standings()).size == 4
  })
}

test "a tutor can't load the sample or clear it" {
  play(() => {
    (ann, _) = new_tutor("ann")
    expect ann.send(Server.sample.load("a-password")) fails e and e.kind is :forbidden
    _ = load_sample()
    expect ann.send(Server.sample.clear()) fails e and e.kind is :forbidden
  })
}

test "a sample tutor, whose password is shared, can't be made a head tutor" {
  play(() => {
    (head, marta) = (load_sample(), sample_person("marta"))
    expect head.send(Server.people.set_head(marta.send(Server.account.me()).id, true)) fails e
      and e.message == "Sample people share a password, so they can't be head tutors."
    expect marta.send(Server.people.invite_tutor("Mal", "mal@example.com")) fails e
      and e.kind is :forbidden

    // A real tutor can, and stays one once the sample has gone.
    (ann, ann_id) = new_tutor("ann")
    head.send(Server.people.set_head(ann_id, true))
    ann.send(Server.sample.clear())
    expect ann.send(Server.people.list()).map(person => person.name) == ["Head tutor", "ann"]
  })
}
