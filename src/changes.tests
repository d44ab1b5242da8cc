import calls { Edit }
import test_tabs { css }
import server/scenarios { kill, start, wait }
import ./engineers { set_limit_of }
import ./increases { grant_until, increase_ids }
import ./lab { open_lab }
import ./main { play }
import ./parts { Details, set_part_limit }
import ./people { invited }

with scenarios

test "a part's history has each limit that it has had, and no other edits" with test_tabs {
  play(() => {
    (lab, (sue, _)) = (open_lab(), invited("sue", :supervisor))
    set_part_limit(sue, lab.mirror, "10:6 200:6")
    saved = sue.send(Server.parts.one(lab.mirror)).details
    _ = sue.send(Server.parts.update(lab.mirror, Edit.of(saved, Details { ..saved, notes: "New" })))

    tab = lab.ann.open_tab("/parts/{lab.mirror}")
    expect tab.texts(css(".changes strong")) == ["sue set the limit", "Admin set the limit"]
    tab.click(css(".changes li:last-child summary"))
    expect tab.texts(css(".changes td")) == ["10.0", "8.00", "200.0", "8.00"]
  })
}

test "an engineer's history has their increases, even one that ran out during an outage"
    with test_tabs {
  play(() => {
    lab = open_lab()
    set_limit_of(lab.admin, lab.ann_id, "10:4 200:4")  // It's that already.
    grant_until(lab.admin, lab.ann_id, "10:9 100:9", "2027-03-09")
    lab.admin.send(Server.increases.withdraw(lab.ann_id, increase_ids(lab.ann, lab.ann_id)[0]))
    grant_until(lab.admin, lab.ann_id, "10:9 100:9", "2027-03-01")
    kill()
    wait(20h)
    start([])
    wait(1m)

    tab = lab.ann.open_tab("/engineers/{lab.ann_id}")
    expect tab.texts(css(".changes strong")) == [
      "An increase ran out",
      "Admin granted an increase through Mar 1, 2027",
      "Admin withdrew an increase through Mar 9, 2027",
      "Admin granted an increase through Mar 9, 2027",
      "Admin set the limit",
    ]
    expect tab.texts(css(".changes small"))[0].starts_with("Mar 2, 2027, 12:00")
  })
}

test "an invitation can be withdrawn after its limit and an increase were set" {
  play(() => {
    admin = open_lab().admin
    id = admin.send(Server.people.invite("cy", "cy@example.com", :engineer))
    set_limit_of(admin, id, "10:4 200:4")
    grant_until(admin, id, "10:9 100:9", "2027-03-01")
    admin.send(Server.people.withdraw(id))
    expect admin.send(Server.engineers.list()).map(it => it.who.name).sorted() == ["Admin", "ann"]
  })
}
