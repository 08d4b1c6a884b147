// The wall link, which shows the team board to whoever has its code, with no sign-in.
import calls { Seen }
import codec
import server/backend { After, Now, Staff, Tx, User }
import ../share/standing { Total }
import ./access { Head }
import ./board
import ./roles { Role }
import ./state { State }

// `code` is none while the link is switched off.
pub data Link { code: Text? }

export query link(staff: Staff, db: State) -> Link {
  claim succeeds == (staff.role >= Role.head.rank())

  Link { code: db.wall_code_for(Head.of(staff)) }
}

// Makes the link, or replaces it. Random numbers need a port, so Renewal's `save` is the
// transaction.
export mutation renew(_: Staff, seen: Seen<Link>) -> After<Renewal, ()> {
  After(Renewal { seen, code: codec.hex(Random.bytes(16)) })
}

data Renewal { seen: Seen<Link>, code: Text }

Renewal is backend.Change {
  fn save(self, staff: Staff, edit db: State, edit tx: Tx) {
    claim if succeeds {
      every code: Text { db.has_wall_code(code) == (code == @code) }
    }

    access.check_is_head(tx.role)
    @seen.check_unchanged(link(staff, db))
    db.set_wall_code(Head.of(staff), @code)
  }
}

export mutation switch_off(staff: Staff, edit db: State, edit tx: Tx) {
  claim if succeeds {
    every code: Text { not db.has_wall_code(code) }
  }

  access.check_is_head(tx.role)
  db.set_wall_code(Head.of(staff), none)
}

pub type Display = totals(List<Total>) | no_longer_works

export query display(_user: User?, db: State, now: Now, code: Text) -> Display by anyone {
  claim succeeds and (result is :totals(_)) == db.has_wall_code(code)
  claim if succeeds and result is :totals(totals) {
    is_permutation(
      totals.map(total => (total.name, total.color, total.score)),
      db.teams.entries().map(((id, team)) => (Text(team.name), team.color, db.count_retired(id))),
    )
  }

  if not db.is_wall_code(code) { return :no_longer_works }
  :totals(board.ranked(db, now).map(standing => standing.total()))
}

// The wall warns of this, and doesn't say who it is.
export query is_signed_in(user: User?) -> Bool by anyone { user is not none }
