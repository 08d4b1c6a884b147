// Where a tutor picks the learners for a lesson, and sees what to listen for.
import locale
import router
import widgets/relative_time { RelativeTime }
import ../../src/agenda { Candidate, Summary }
import ../../src/cards { Card }
import ../../src/lessons
import ./creature_art { CreatureArt }
import ./habit_parts { Example, listeners_text }
import ./layout { Shell }

view AgendaScreen() at "/lessons" in Shell {
  live candidates = await Server.agenda.candidates()
  live within_reach = await Server.agenda.within_reach()
  live recent = await Server.agenda.recent_lessons()
  var ticked: List<Text> = []

  // Someone who was ticked may have left, or gone to another lesson, since.
  live chosen =
    @candidates.filter(it => @ticked.has(it.id) and it.busy_with is none).map(it => it.id)

  <title>"Lessons"</title>
  <h1>"Start a lesson"</h1>
  for lesson in @recent if lesson.is_under_way { <LessonUnderWay lesson={lesson}/> }
  <div class="agenda">
    <section class="picker">
      <h2>"Who's here?"</h2>
      if @candidates.is_empty() {
        <p class="empty">"The head tutor hasn't invited any learners yet."</p>
      }
      <div class="candidates">
        for candidate in by_level(@candidates) {
          <CandidateTile candidate={candidate} ticked={edit @ticked}/>
        }
      </div>
      <button
        class="primary begin"
        disabled={@chosen.is_empty()}
        on.click={router.push("/lessons/{await Server.lessons.start(@chosen)}")}
      >
        if @chosen.is_empty() {
          "Start the lesson"
        } else {
          "Start with {@chosen.size.with_noun("learner", "learners")}"
        }
      </button>
    </section>
    <ListenFor
      habits={@within_reach.filter(card => @chosen.is_empty() or @chosen.has(card.learner_id))}
    />
    <PastLessons
      past={@recent.filter(lesson => not lesson.is_under_way)}
      on.repeat={@ticked = value}
    />
  </div>
}

// Learners of one level tend to share a class.
fn by_level(candidates: [Candidate]) -> List<Candidate> {
  var sorted: List<Candidate> = candidates
  locale.sort_by(edit sorted, candidate => "{candidate.level.label} {candidate.name}")
  sorted
}

fn who_came(lesson: Summary) -> Text {
  if lesson.learner_names.is_empty() { "No learners" } else { locale.list(lesson.learner_names) }
}

view LessonUnderWay(lesson: Summary) {
  <div class="under-way">
    <div>
      <strong class="status success">"{lesson.tutor_name}'s lesson is under way"</strong>
      <p class="muted">{who_came(lesson)}</p>
    </div>
    <a
      class="button"
      href="/lessons/{lesson.number}"
      aria-label="Join {lesson.tutor_name}'s lesson"
    >
      "Join"
    </a>
  </div>
}

view CandidateTile(candidate: Candidate, edit ticked: List<Text>) {
  <label class="candidate">
    <input
      type="checkbox"
      aria-label={candidate.name}
      disabled={candidate.busy_with is not none}
      checked={@ticked.has(candidate.id) and candidate.busy_with is none}
      on.change={
        if checked { @ticked.push(candidate.id) } else { @ticked.retain(id => id != candidate.id) }
      }
    />
    <span>
      <strong>{candidate.name}</strong>
      <small class="muted">
        if candidate.busy_with is some(tutor) {
          "With {tutor} now"
        } else {
          "{candidate.level.label} · {candidate.team.name}"
        }
      </small>
    </span>
  </label>
}

view ListenFor(habits: [Card]) {
  live second = habits.filter(card => card.stage is :needs_second_listener)
  live one_more = habits.filter(card => card.stage is :at_large)

  <div class="listen-for">
    <section id="second-listener">
      <hgroup>
        <h2>"Just needs a second listener"</h2>
        <p>
          if @second.is_empty() {
            "Nothing is waiting for your ear."
          } else {
            "A colleague has heard these clean. Hear one too, and it retires."
          }
        </p>
      </hgroup>
      for card in @second { <Prospect card={card}/> }
    </section>
    if not @one_more.is_empty() {
      <section id="one-more">
        <h2>"One clean lesson to go"</h2>
        for card in @one_more { <Prospect card={card}/> }
      </section>
    }
  </div>
}

view Prospect(card: Card) {
  <div class="prospect">
    <CreatureArt creature={card.creature} stage={card.stage}/>
    <div>
      <h3>"{card.learner_name}: {card.wording.title}"</h3>
      <Example wording={card.wording}/>
      <small class="muted">{listeners_text(card)}</small>
    </div>
  </div>
}

view PastLessons(past: [Summary], on.repeat: List<Text>) {
  <section class="past">
    <h2>"Recent lessons"</h2>
    if past.is_empty() {
      <p class="empty">"Lessons are listed here once they've ended."</p>
    }
    <ul class="list">
      for lesson in past {
        <li>
          <div>
            <a href="/lessons/{lesson.number}">{who_came(lesson)}</a>
            <small>
              "{lesson.tutor_name}, " <RelativeTime at={lesson.started_at} is_past={true}/>
            </small>
          </div>
          if not lesson.learner_ids.is_empty() {
            <button class="ghost small" on.click={on.repeat(lesson.learner_ids)}>
              "Same group"
            </button>
          }
        </li>
      }
    </ul>
  </section>
}
