import tasks
import server/scenarios { anonymous, kill, start, wait }
import ./account { signed_in }
import ./history
import ./main { play }
import ./marks
import ./sample { load_sample }
import ./school { open_school }
import ./wall

with scenarios

// Has the head tutor make the link or replace it.
pub fn new_wall_code() -> Text {
  head = signed_in("head")
  head.send(Server.wall.renew(Seen.of(head.send(Server.wall.link()))))
  head.send(Server.wall.link()).code else panic("it was just made")
}

fn works(code: Str) -> Bool { anonymous().send(Server.wall.display(code)) is :totals(_) }

test "there's no wall link at first, and only the newest works until it's switched off" {
  play(() => {
    head = signed_in("head")
    expect head.send(Server.wall.link()).code is none and not works("")
    first = new_wall_code()
    expect first.size == 32 and works(first)
    expect ["", "made-up", first[..31], "{first}0"].all(guess => not works(guess))

    second = new_wall_code()
    expect works(second) and not works(first)
    head.send(Server.wall.switch_off())
    expect head.send(Server.wall.link()).code is none and not works(second) and not works("")
    expect works(new_wall_code()) and not works(first) and not works(second)
  })
}

test "the wall link lasts through a restart, a year and the clearing of the sample" {
  play(() => {
    (head, code) = (load_sample(), new_wall_code())
    head.send(Server.sample.clear())
    kill()
    start([])
    wait(24h * 366)
    expect works(code)
  })
}

test "the wall link gives just each team's name, color and points, and opens nothing else" {
  play(() => {
    (school, code, visitor) = (open_school(), new_wall_code(), anonymous())
    id = school.add_habit(school.ben_id, :erre)
    school.hear(id, "m m p")
    osos = `{"name":"Osos","color":"olive","score":1,"recent":1}`
    lobos = `{"name":"Lobos","color":"sea","score":0,"recent":0}`
    expect visitor.post_call(Server.wall.display(code)).body == `{"totals":[` + "{osos},{lobos}]}"

    tapping = Server.marks.add(id, school.start_lesson(), :slip)
    expect visitor.send(tapping) fails e and e.kind is :signed_out
    expect visitor.send(Server.history.of_habit(id)) fails e and e.kind is :signed_out
  })
}

test "a tutor or a learner can't make, fetch, replace or switch off the wall link" {
  play(() => {
    (school, head) = (open_school(), signed_in("head"))
    if each(false, true) { _ = new_wall_code() }
    saved = head.send(Server.wall.link())
    for person in [school.marta, school.ana] {
      expect person.send(Server.wall.link()) fails e and e.kind is :forbidden
      expect person.send(Server.wall.renew(Seen.of(saved))) fails e and e.kind is :forbidden
      expect person.send(Server.wall.switch_off()) fails e and e.kind is :forbidden
    }

    expect head.send(Server.wall.link()) == saved
  })
}

test "when the link is made twice at once, the second doesn't replace the first" {
  play(() => {
    heads = [signed_in("head"), signed_in("head")]
    making = Server.wall.renew(Seen.of(Link { code: none }))
    simulate(only: [], () => {
      statuses = tasks.map_index(2, i => heads[i].post_call(making).status())
      expect statuses.sorted() == [200, 400]
    })
  })
}
