// Plays generated school days on the server and on a plain model of NOTES.md, which shares no code
// with it, and compares what's accepted and what the screens are sent.
import server/scenarios { TestClient, kill, move_clock, start, wait }
import ./account { signed_in }
import ./agenda
import ./board
import ./habit { titled }
import ./habits
import ./history
import ./lessons
import ./main { play }
import ./marks
import ./retirement
import ./room
import ./school { School, open_school }

type Tutor = marta | pablo
type Learner = ana | ben  // Each has one habit that gets marks, and a team to themselves.
type Which = latest | previous
type Pause = an_hour | three_hours | four_days

type Action =
  | start(Learner)
  | join(Which, Learner)
  | take_out(Which, Learner)
  | end(Which)
  | discard(Which, Tutor)
  | clean(Which, Learner, Tutor)
  | slip(Which, Learner, Tutor)
  | undo(Learner, Tutor, back: Back)
  | set_aside(Learner, Tutor)
  | bring_back(Learner, Tutor)
  | add_other(Learner, is_aside: Bool)
  | pause(Pause)
  | set_back(Pause)
  | restart

type Back = Int where 1 <= it <= 3
type Actions = List<Action> where 12 <= it.size <= 30

data Tap { tutor: Tutor, lesson: Int, is_clean: Bool, hour: Int, stands: Bool = true }

// Marta starts every one.
data Class {
  learners: List<Learner>,
  ends_at: Int,
  is_ended: Bool = false,
  is_discarded: Bool = false,
}

// Times are in hours, and lesson 1 is `classes[0]`.
type Model {
  hour: Int = 0,
  classes: List<Class> = [],
  taps: [List<Tap>; 2] = [[], []],
  is_aside: [Bool; 2] = [false, false],
  movers: [List<Tutor>; 2] = [[], []],  // who changed `is_aside`, each time
  others_at_large: [Int; 2] = [0, 0],
}

fn Model.has_place(self, who: Learner) -> Bool {
  is_at_large = not @is_aside[Int(who)] and not is_retired(@taps[Int(who)])
  @others_at_large[Int(who)] + Int(is_at_large) < 5
}

fn Model.move(edit self, who: Learner, tutor: Tutor, is_aside: Bool) {
  if @is_aside[Int(who)] != is_aside { @movers[Int(who)].push(tutor) }
  @is_aside[Int(who)] = is_aside
}

fn Model.number(self, which: Which) -> Int { @classes.size - Int(which) }

fn Model.is_under_way(self, number: Int) -> Bool {
  class = @classes[number - 1]
  has_moved_on = @classes[number..].any(later => later.learners.any(who => class.learners.has(who)))
  @hour < class.ends_at and not class.is_ended and not class.is_discarded and not has_moved_on
}

fn Model.has(self, number: Int, who: Learner) -> Bool { @classes[number - 1].learners.has(who) }

fn Model.is_free_for(self, number: Int, who: Learner) -> Bool {
  every other in 1..@classes.size + 1 {
    not @has(other, who) or (other < number and not @is_under_way(other))
  }
}

fn Model.standing(self, who: Learner, number: Int) -> List<Tap> {
  @taps[Int(who)].filter(tap => tap.stands and tap.lesson == number)
}

fn is_retired(taps: [Tap]) -> Bool {
  slips = taps.filter(tap => tap.stands and not tap.is_clean)
  heard = taps.filter(tap => tap.stands and slips.all(slip => slip.lesson < tap.lesson))
  Set.of(heard.map(tap => tap.lesson)).size >= 3 and Set.of(heard.map(tap => tap.tutor)).size >= 2
}

fn would_retire(taps: [Tap], tutor: Tutor, lesson: Int) -> Bool {
  not is_retired(taps) and is_retired(taps + [Tap { tutor, lesson, is_clean: true, hour: 0 }])
}

// A point was won at the tap since which the habit has been retired without a break.
fn Model.is_new_point(self, who: Learner) -> Bool {
  taps = @taps[Int(who)]
  if not is_retired(taps) { return false }
  var winning = taps.size - 1
  while is_retired(taps[..winning]) { winning -= 1 }
  @hour - taps[winning].hour < 168
}

// Returns whether the action is allowed.
fn Model.apply(edit self, action: Action) -> Bool {
  match action {
    :start(who) => {
      if not @is_free_for(@classes.size + 1, who) { return false }
      @classes.push(Class { learners: [who], ends_at: @hour + 3 })
    }
    :join(which, who) => {
      number = @number(which)
      if not @is_under_way(number) { return false }
      if @has(number, who) { return true }
      if not @is_free_for(number, who) { return false }
      @classes[number - 1].learners.push(who)
    }
    :take_out(which, who) => {
      number = @number(which)
      if not (@is_under_way(number) and @standing(who, number).is_empty()) { return false }
      @classes[number - 1].learners.retain(other => other != who)
    }
    :end(which) => {
      number = @number(which)
      @classes[number - 1].is_ended = true
    }
    :discard(which, tutor) => {
      number = @number(which)
      if tutor is not :marta { return false }
      if @classes[number - 1].is_discarded { return true }
      has_pablos = Learner.all.any(who => @standing(who, number).any(tap => tap.tutor is :pablo))
      if has_pablos or not @is_under_way(number) { return false }
      for who in Learner.all {
        for edit tap in @taps[Int(who)] {
          if tap.lesson == number { tap.stands = false }
        }

        if is_retired(@taps[Int(who)]) { @move(who, tutor, is_aside: false) }
      }

      @classes[number - 1].learners.clear()
      @classes[number - 1].is_discarded = true
    }
    :clean(which, who, tutor) | :slip(which, who, tutor) => {
      lesson = @number(which)
      if not (@is_under_way(lesson) and @has(lesson, who)) { return false }
      if action is :clean(..) and @is_aside[Int(who)] { return false }
      @taps[Int(who)].push(Tap { tutor, lesson, is_clean: action is :clean(..), hour: @hour })
    }
    :undo(who, tutor, back) => {
      position = @taps[Int(who)].size - back
      if @taps[Int(who)].get(position)?.tutor != tutor { return false }
      @taps[Int(who)][position].stands = false
      if is_retired(@taps[Int(who)]) { @move(who, tutor, is_aside: false) }
    }
    :set_aside(who, tutor) => {
      if is_retired(@taps[Int(who)]) { return false }
      @move(who, tutor, is_aside: true)
    }
    :bring_back(who, tutor) => {
      if @is_aside[Int(who)] and not @has_place(who) { return false }
      @move(who, tutor, is_aside: false)
    }
    :add_other(who, is_aside) => if not is_aside {
      if not @has_place(who) { return false }
      @others_at_large[Int(who)] += 1
    }
    :pause(pause) => @hour += hours(pause)
    :set_back(pause) => @hour -= hours(pause)
    :restart => {}
  }

  true
}

table hours(pause: Pause) -> Int {
  :an_hour     => 1
  :three_hours => 3
  :four_days   => 96
}

// Each list is in the order of Tutor or Learner.
type Run {
  tutors: List<TestClient>,
  learner_ids: List<Text>,
  team_ids: List<Text>,
  habit_ids: List<Text>,
  model: Model = Model {},
  titles_used: Int = 0,
}

// Returns the reply's status.
fn Run.send(edit self, action: Action) -> Int {
  marta = @tutors[0]
  reply = match action {
    :start(who) => marta.post_call(Server.lessons.start([@learner_ids[Int(who)]]))
    :join(which, who) =>
      marta.post_call(Server.lessons.add_learner(@model.number(which), @learner_ids[Int(who)]))
    :take_out(which, who) =>
      marta.post_call(Server.lessons.take_out(@model.number(which), @learner_ids[Int(who)]))
    :end(which) => marta.post_call(Server.lessons.end(@model.number(which)))
    :discard(which, tutor) =>
      @tutors[Int(tutor)].post_call(Server.lessons.discard(@model.number(which)))
    :clean(which, who, tutor) | :slip(which, who, tutor) => {
      kind = if action is :clean(..) { retirement.MarkKind.clean } else { :slip }
      @tutors[Int(tutor)].post_call(
        Server.marks.add(@habit_ids[Int(who)], @model.number(which), kind)
      )
    }
    :undo(who, tutor, back) => {
      position = @model.taps[Int(who)].size - back
      @tutors[Int(tutor)].post_call(Server.marks.undo(@habit_ids[Int(who)], position))
    }
    :set_aside(who, tutor) =>
      @tutors[Int(tutor)].post_call(Server.habits.set_aside(@habit_ids[Int(who)]))
    :bring_back(who, tutor) =>
      @tutors[Int(tutor)].post_call(Server.habits.bring_back(@habit_ids[Int(who)]))
    :add_other(who, is_aside) => {
      @titles_used += 1
      wording = titled("Habit {@titles_used}")
      marta.post_call(Server.habits.add(@learner_ids[Int(who)], :bicho, wording, is_aside))
    }
    :pause(pause) | :set_back(pause) => {
      if action is :pause(_) { wait(1h * hours(pause)) } else { move_clock(-1h * hours(pause)) }

      // A session ends once the clock is a month from its start, in either direction.
      @tutors = Tutor.all.map(tutor => signed_in(tutor.name))
      return 200
    }
    :restart => {
      kill()
      start([])
      return 200
    }
  }

  reply.status()
}

fn Run.step(edit self, action: Action) {
  status = @send(action)
  if @model.apply(action) { expect status is 200..=299 } else { expect status is 400..=499 }
}

fn Run.compare(self, tutor: Tutor) {
  (client, next) = (@tutors[Int(tutor)], @model.classes.size + 1)
  standings = client.send(Server.board.standings())
  within_reach = client.send(Server.agenda.within_reach()).map(card => card.id)
  candidates = client.send(Server.agenda.candidates())
  room.Room { seats, is_discarded, offers_discard, .. } = client.send(Server.room.open(next - 1))
  expect is_discarded == @model.classes[next - 2].is_discarded
  expect offers_discard == (tutor is :marta and @model.is_under_way(next - 1))

  listed = client.send(Server.agenda.recent_lessons())
  var past = List<Int>()
  for number in reverse 1..next {
    expect listed.any(it => it.number == number and it.is_under_way) == @model.is_under_way(number)
    if not (@model.is_under_way(number) or @model.classes[number - 1].is_discarded) {
      past.push(number)
    }
  }

  past.truncate(6)
  expect listed.filter(it => not it.is_under_way).map(it => it.number) == past

  for i, who in Learner.all {
    standing = standings.first_where(it => it.team_id == @team_ids[i]) else panic("it's listed")
    expect standing.score == Int(is_retired(@model.taps[i]))
    expect standing.recent == Int(@model.is_new_point(who))
    expect within_reach.has(@habit_ids[i])
      == (would_retire(@model.taps[i], tutor, next) and not @model.is_aside[i])
    expect (candidates[i].busy_with is none) == @model.is_free_for(next, who)

    story = client.send(Server.history.of_habit(@habit_ids[i]))
    expect story.chapters
        .flat_map(it => it.entries)
        .sorted_by(it => it.position)
        .map(it => it.is_undone)
      == @model.taps[i].map(tap => not tap.stands)
    expect story.card.is_aside == @model.is_aside[i]
    expect story.moves.reversed().map(move => move.tutor_name.lower_ascii())
      == @model.movers[i].map(mover => Text(mover.name))
  }

  expect seats.map(seat => seat.learner_id)
    == @model.classes[next - 2].learners.map(who => @learner_ids[Int(who)])
  for i, who in @model.classes[next - 2].learners {
    (tally, taps, heard) =
      (seats[i].tallies[0], @model.taps[Int(who)], @model.standing(who, next - 1))
    expect tally.cleans == heard.count(tap => tap.is_clean)
    expect tally.slips == heard.count(tap => not tap.is_clean)
    expect tally.was_retired == is_retired(taps.filter(tap => tap.lesson < next - 1))
    expect tally.would_retire
      == (would_retire(taps, tutor, next - 1) and not @model.is_aside[Int(who)])
    expect tally.undoable?.position
      == taps.find_last_where(tap => tap.stands and tap.lesson == next - 1 and tap.tutor == tutor)
    expect (tally.colleague is none) == heard.all(tap => tap.tutor == tutor)
  }
}

// Random taps would seldom retire a habit, so each run starts with both near that. It leaves Ben in
// one lesson, and Ana in a later one with a mark that's been undone.
fn nearly_there(school: School) -> Run {
  learner_ids: List<Text> = [school.ana_id, school.ben_id]
  var run = Run {
    tutors: [school.marta, school.pablo],
    learner_ids,
    team_ids: [school.lobos, school.osos],
    habit_ids: learner_ids.map(id => school.add_habit(id, :erre)),
  }

  for bens_tutor in [Tutor.marta, :pablo, :marta] {
    run.step(:start(:ana))
    run.step(:join(:latest, :ben))
    run.step(:clean(:latest, :ana, :marta))
    run.step(:clean(:latest, :ben, bens_tutor))
    run.step(:end(:latest))
  }

  run.step(:start(:ben))
  run.step(:start(:ana))
  run.step(:slip(:latest, :ana, :pablo))
  run.step(:undo(:ana, :pablo, back: 1))
  run
}

test "the server agrees with a plain model of lessons, taps and scores" (
  actions: Actions,
  is_moved: Bool,
  is_crowded: Bool,
  is_marked: Bool,
) with scenarios {
  set_time_limit(5m)
  play(() => {
    var run = nearly_there(open_school())
    if is_moved {
      run.step(:take_out(:latest, :ana))
      run.step(:join(:previous, :ana))
    }

    // This leaves Ana with one place, and Ben with none and a habit aside that an undo would
    // retire.
    if is_crowded {
      run.step(:slip(:previous, :ben, :pablo))
      run.step(:set_aside(:ben, :marta))
      for _ in 0..3 { run.step(:add_other(:ana, is_aside: false)) }
      for _ in 0..5 { run.step(:add_other(:ben, is_aside: false)) }
    }

    // This gives a discard marks to undo, one of which took Ben's point.
    if is_marked {
      run.step(:slip(:previous, :ben, :marta))
      run.step(:set_aside(:ben, :pablo))
      run.step(:clean(:latest, :ana, :marta))
    }

    for i, action in actions {
      run.step(action)
      run.compare(Tutor.all[i % 2])
    }
  })
}
