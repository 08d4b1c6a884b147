import tasks
import test_tabs { css, open_tab }
import server/scenarios { anonymous, becomes_true, kill, start, wait }
import ./account { sign_in_by_form, signed_in }
import ./habit { titled }
import ./habits
import ./history
import ./lessons
import ./main { play }
import ./marks
import ./people
import ./sample { load_sample }
import ./school { open_school }
import ./teams { add_team }
import ./wall

with scenarios

// Has the head tutor make the link or replace it.
pub fn new_wall_code() -> Text {
  head = signed_in("head")
  head.send(Server.wall.renew(Seen.of(head.send(Server.wall.link()))))
  head.send(Server.wall.link()).code else panic("it was just made")
}

fn works(code: Str) -> Bool { anonymous().send(Server.wall.display(code)) is :totals(_) }

test "there's no wall link at first, and only the newest works until it's switched off" {
  play(() => {
    head = signed_in("head")
    expect head.send(Server.wall.link()).code is none and not works("")
    first = new_wall_code()
    expect first.size == 32 and works(first)
    expect ["", "made-up", first[..31], "{first}0"].all(guess => not works(guess))

    second = new_wall_code()
    expect works(second) and not works(first)
    head.send(Server.wall.switch_off())
    expect head.send(Server.wall.link()).code is none and not works(second) and not works("")
    expect works(new_wall_code()) and not works(first) and not works(second)
  })
}

test "the wall link lasts through a restart, a year and the clearing of the sample" {
  play(() => {
    (head, code) = (load_sample(), new_wall_code())
    head.send(Server.sample.clear())
    kill()
    start([])
    wait(24h * 366)
    expect works(code)
  })
}

test "the wall link gives just each team's name, color and points, and opens nothing else" {
  play(() => {
    (school, code, visitor) = (open_school(), new_wall_code(), anonymous())
    id = school.add_habit(school.ben_id, :erre)
    school.hear(id, "m m p")
    osos = `{"name":"Osos","color":"olive","score":1,"recent":1}`
    lobos = `{"name":"Lobos","color":"sea","score":0,"recent":0}`
    expect visitor.post_call(Server.wall.display(code)).body == `{"totals":[` + "{osos},{lobos}]}"

    tapping = Server.marks.add(id, school.start_lesson(), :slip)
    expect visitor.send(tapping) fails e and e.kind is :signed_out
    expect visitor.send(Server.history.of_habit(id)) fails e and e.kind is :signed_out
  })
}

test "a tutor or a learner can't make, fetch, replace or switch off the wall link" {
  play(() => {
    (school, head) = (open_school(), signed_in("head"))
    if each(false, true) { _ = new_wall_code() }
    saved = head.send(Server.wall.link())
    for person in [school.marta, school.ana] {
      expect person.send(Server.wall.link()) fails e and e.kind is :forbidden
      expect person.send(Server.wall.renew(Seen.of(saved))) fails e and e.kind is :forbidden
      expect person.send(Server.wall.switch_off()) fails e and e.kind is :forbidden
    }

    expect head.send(Server.wall.link()) == saved
  })
}

test "when the link is made twice at once, the second doesn't replace the first" {
  play(() => {
    heads = [signed_in("head"), signed_in("head")]
    making = Server.wall.renew(Seen.of(Link { code: none }))
    simulate(only: [], () => {
      statuses = tasks.map_index(2, i => heads[i].post_call(making).status())
      expect statuses.sorted() == [200, 400]
    })
  })
}

// ## Through the page

const dead_link = "This link no longer works."

test "a visitor's wall moves live, outlasts a restart, and names no person or mistake"
    with test_tabs {
  play(() => {
    school = open_school()
    wording = titled("Muy or mucho")
    id = school.marta.send(Server.habits.add(school.ana_id, :bicho, wording))
    tab = open_tab("/wall#{new_wall_code()}", browser: "wall")
    expect tab.texts(css(".lane h2")) == ["Lobos", "Osos"]
    expect tab.texts(css(".score strong")) == ["0", "0"]
    expect tab.count(css("nav, a, button, form, .alert")) == 0

    school.hear(id, "m m p")
    expect becomes_true(3s, () => tab.texts(css(".score strong")) == ["1", "0"])
    expect tab.texts(css(".score small")) == ["+1 this week"]

    kill()
    start([])
    school.hear(school.add_habit(school.ben_id, :erre), "m m p")
    expect becomes_true(10s, () => tab.texts(css(".score strong")) == ["1", "1"])
    tab.reload()
    expect tab.texts(css(".score small")) == ["+1 this week", "+1 this week"]

    sent = tab.received_text()
    expect sent.contains("Lobos")
    for secret in ["Ana", "Marta", "Pablo", wording.title, id, school.ana_id, school.lobos] {
      expect not sent.contains(secret)
    }
  })
}

test "the board fills a screen of 1920 by 1080 without scrolling, in type for a room"
    with test_tabs {
  set_time_limit(2m)
  play(() => {
    (head, team_count, is_signed_in) = (load_sample(), each(4, 8), each(false, true))
    for i in 4..team_count { _ = add_team("Los Murciélagos Madrugadores de Málaga {i}") }
    tab = (if is_signed_in { head } else { anonymous() }).open_tab("/wall#{new_wall_code()}")
    tab.resize(1920, 1080)
    page = tab.bounding_box(css("html"))
    expect page.height == 1080.0 and not tab.overflows_horizontally(css("html"))

    lanes = tab.bounding_boxes(css(".lane"))
    expect lanes.size == team_count and lanes.all(lane => lane.width > 1800.0)
    expect lanes[0].y < 220.0 and lanes[team_count - 1].y + lanes[team_count - 1].height > 1040.0
    for part in [".name h2", ".score strong"] {
      for i, box in tab.bounding_boxes(css(part)) {
        expect box.height >= 45.0
        expect box.y >= lanes[i].y and box.y + box.height <= lanes[i].y + lanes[i].height
      }
    }
  })
}

test "an open wall drops the scores when its link is replaced or switched off" with test_tabs {
  play(() => {
    _ = open_school()
    old_wall = open_tab("/wall#{new_wall_code()}", browser: "wall")
    expect old_wall.count(css(".lane")) == 2
    new_wall = open_tab("/wall#{new_wall_code()}", browser: "other wall")
    expect becomes_true(3s, () => old_wall.texts(css("body")) == [dead_link])
    expect new_wall.count(css(".lane")) == 2

    signed_in("head").send(Server.wall.switch_off())
    expect becomes_true(3s, () => new_wall.texts(css("body")) == [dead_link])
    expect old_wall.texts(css("body")) == [dead_link]
  })
}

test "a made-up link shows only that it doesn't work" with test_tabs {
  play(() => {
    (school, _) = (open_school(), new_wall_code())
    tab = each(anonymous(), school.marta).open_tab(each("/wall", "/wall#made-up"))
    expect tab.texts(css("body")) == [dead_link]
  })
}

test "a tutor who opens the wall is warned, and signs out without leaving it" with test_tabs {
  play(() => {
    (_, address) = (open_school(), "/wall#{new_wall_code()}")
    tab = open_tab("/lessons")
    sign_in_by_form(tab, "marta", "a-password")
    tab.visit(address)
    expect tab.has_text(css(".alert"), "This browser is signed in")
    expect tab.count(css("nav, a")) == 0 and not tab.screen().contains("Marta")

    tab.click("Sign out")
    expect tab.address() == address and tab.count(css(".alert")) == 0
    expect tab.texts(css(".lane h2")) == ["Lobos", "Osos"]
    tab.visit("/lessons")
    expect tab.is_visible("Sign in")
  })
}

test "the wall goes on moving when the session in its browser ends" with test_tabs {
  play(() => {
    school = open_school()
    tab = school.ben.open_tab("/wall#{new_wall_code()}")
    signed_in("head").send(Server.people.set_disabled(school.ben_id, true))
    expect becomes_true(10s, () => tab.count(css(".alert")) == 0)
    id = school.add_habit(school.ana_id, :erre)
    for tutor in [school.marta, school.marta, school.pablo] {
      lesson = tutor.send(Server.lessons.start([school.ana_id]))
      _ = tutor.send(Server.marks.add(id, lesson, :clean))
      tutor.send(Server.lessons.end(lesson))
    }

    expect becomes_true(10s, () => tab.texts(css(".score strong")) == ["1", "0"])
    expect tab.count(css("dialog, .alert")) == 0
  })
}

test "the head tutor makes the wall link, copies it, replaces it and switches it off"
    with test_tabs {
  play(() => {
    _ = open_school()
    office = signed_in("head").open_tab("/school")
    expect not office.is_visible("Copy link")
    office.click("Make a wall link")
    office.click("Copy link")
    first = office.copied() else panic("it was copied")
    expect first == office.value("Wall link") and first.starts_with("http")
    wall_tab = open_tab(path_of(first), browser: "wall")
    expect wall_tab.count(css(".lane")) == 2

    office.click("Replace")
    office.click("Replace it")
    expect becomes_true(3s, () => wall_tab.is_visible(dead_link))
    wall_tab.visit(path_of(office.value("Wall link")))
    expect wall_tab.count(css(".lane")) == 2

    office.click("Switch off")
    office.click("Switch it off")
    expect becomes_true(3s, () => wall_tab.is_visible(dead_link))
    expect office.is_visible("Make a wall link") and not office.is_visible("Copy link")
  })
}

fn path_of(link: Str) -> Text {
  "/wall{link.cut_text("/wall").1 else panic("it's a wall link")}"
}

test "no screen sends the wall link to a tutor, a learner or a visitor" with test_tabs {
  play(() => {
    (school, code) = (open_school(), new_wall_code())
    expect signed_in("head").open_tab("/school").received_text().contains(code)
    for i, person in [school.marta, school.ana, anonymous()] {
      for address in ["/", "/school", "/lessons", "/learners", "/account", "/wall"] {
        tab = person.open_tab(address, browser: "browser {i}")
        expect not tab.received_text().contains(code)
        tab.close()
      }
    }
  })
}
