import tasks
import server/scenarios { TestClient, anonymous, kill, start, wait }
import ../share/check/faults { Band }
import ../share/curve { curve_of }
import ./account { joined, signed_in }
import ./engineers { set_limit_of }
import ./increases { grant_until, increase_ids }
import ./main { play }
import ./parts { add_part, set_part_limit }
import ./people { invited }

with scenarios

// From 10 to 200 Hz, the mirror takes 8 g and Ann may use 4 g.
pub type Lab { pub admin: TestClient, pub ann: TestClient, pub ann_id: Text, pub mirror: Text }

pub fn open_lab() -> Lab {
  (admin, (ann, ann_id)) = (signed_in("admin"), invited("ann"))
  set_limit_of(admin, ann_id, "10:4 200:4")
  mirror = add_part(admin, "Mirror", "10:8 200:8")
  Lab { admin, ann, ann_id, mirror }
}

fn Lab.details(self, title: Title, points: Str) -> Details {
  Details { title, part_id: @mirror, points: curve_of(points) }
}

// Has Ann save a test of the mirror.
pub fn Lab.plan(self, title: Title, points: Str) -> Text {
  @ann.send(Server.plans.add(@details(title, points)))
}

fn Lab.report(self, id: Str) -> Report { @ann.send(Server.plans.one(id)) }
fn Lab.passes(self, id: Str) -> Bool { @report(id).verdict.passes() }

test "a saved test loses its pass when a limit is lowered between its points" {
  play(() => {
    lab = open_lab()
    id = lab.plan("Sweep", "20:3 180:3")
    expect lab.passes(id)

    (notched, notch) = ("10:4 90:4 100:2 110:4 200:4", Band { from: 95, to: 105 })
    if each(true, false) {
      set_part_limit(lab.admin, lab.mirror, notched)
      expect lab.report(id).verdict == Verdict { over_part: [notch], over_engineer: [] }
    } else {
      set_limit_of(lab.admin, lab.ann_id, notched)
      expect lab.report(id).verdict == Verdict { over_part: [], over_engineer: [notch] }
    }

    kill()
    start([])
    expect not lab.passes(id)
  })
}

test "a pass that rests on an increase ends with it, and none beats the part's limit" {
  play(() => {
    lab = open_lab()
    (hard, too_hard) = (lab.plan("Hard", "20:6 180:6"), lab.plan("Too hard", "20:8.01 180:6"))
    grant_until(lab.admin, lab.ann_id, "10:20 200:20", "2027-03-01")
    expect lab.passes(hard) and not lab.passes(too_hard)
    expect lab.report(hard).pass_ends == time.Date.of(2027, 3, 1)

    if each(true, false) {
      wait(15h)
    } else {
      lab.admin.send(Server.increases.withdraw(lab.ann_id, increase_ids(lab.ann, lab.ann_id)[0]))
    }

    expect not lab.passes(hard)
  })
}

test "a test is judged by its own engineer's limit, whoever looks at it" {
  play(() => {
    (lab, (_, bo_id)) = (open_lab(), invited("bo"))
    id = lab.plan("Hard", "20:6 180:6")
    set_limit_of(lab.admin, bo_id, "10:9 200:9")
    grant_until(lab.admin, bo_id, "10:20 200:20", "2027-03-05")
    expect not lab.passes(id) and not lab.admin.send(Server.plans.one(id)).verdict.passes()
  })
}

test "a supervisor may read a test but not change it, and nobody else may do either" {
  play(() => {
    (lab, bo) = (open_lab(), joined("bo"))
    id = lab.plan("Sweep", "20:3 180:3")
    written = lab.admin.send(Server.plans.one(id)).written
    change = Server.plans.update(id, Edit.of(written.details, lab.details("Mine", "20:1 30:1")))
    deletion = Server.plans.delete(Seen.of(written))
    expect lab.admin.send(change) fails e and e.message == "Only its engineer can change a test."
    expect lab.admin.send(deletion) fails e and e.kind is :forbidden
    expect bo.send(Server.plans.one(id)) fails e and e.kind is :not_found
    expect bo.send(change) fails e and e.kind is :not_found
    expect bo.send(deletion) fails e and e.kind is :not_found
    expect anonymous().send(Server.plans.one(id)) fails e and e.kind is :signed_out

    _ = lab.ann.send(change)
    expect lab.ann.send(deletion) fails e and e.code == "changed_elsewhere"
  })
}

test "if a part is deleted just as a test of it is saved, only one of them happens" {
  play(() => {
    simulate(only: [], () => {
      lab = open_lab()
      deletion = Server.parts.delete(Seen.of(lab.admin.send(Server.parts.one(lab.mirror))))
      saving = Server.plans.add(lab.details("Sweep", "20:3 180:3"))
      replies = tasks.map_index(2, i => if i == 0 {
        lab.admin.post_call(deletion)
      } else {
        lab.ann.post_call(saving)
      })

      expect replies.count(reply => reply.status() < 300) == 1
      expect replies[0].contains("while there are tests of it")
        or replies[1].contains("That part has been deleted.")
    })
  })
}
