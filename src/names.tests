// People may share a name, so a supervisor sees an address with each. An engineer sees none.
import test_tabs { css }
import server/scenarios
import ./account { signed_in }
import ./engineers { set_limit_of }
import ./increases { grant_until }
import ./main { play }
import ./parts { set_part_limit }
import ./people { invited_as }
import ./plans { open_lab }

with scenarios, test_tabs

test "two engineers of one name are told apart in the list, on their page and in both forms" {
  play(() => {
    _ = invited_as("Sam Lee", "sam.lee")
    _ = invited_as("Sam Lee", "s.lee")
    tab = signed_in("admin").open_tab("/engineers")
    expect tab.texts(css("tbody td:first-child")) == [
      "Admin (admin@example.com)",
      "Sam Lee (s.lee@example.com)",
      "Sam Lee (sam.lee@example.com)",
    ]

    tab.click(css("tbody tr:nth-child(2) a"))
    expect tab.texts(css("h1")) == ["Sam Lee's limit (s.lee@example.com)"]
    (button, heading) = each(
      ("Set limit", "Set Sam Lee's limit (s.lee@example.com)"),
      ("Grant an increase", "Raise Sam Lee's limit for a while (s.lee@example.com)"),
    )
    tab.click(button)
    expect tab.texts(css("h1")) == [heading] and not tab.screen().contains("sam.lee@")
  })
}

test "a filter by engineer keeps namesakes apart" {
  play(() => {
    (lab, name) = (open_lab(), each("Sam Lee", "Lee, Sam; R&D: 100%"))
    for mailbox in ["sam.lee", "s.lee"] {
      _ = invited_as(name, mailbox).0
        .send(Server.plans.add(lab.details("By {mailbox}", "20:1 30:1")))
    }

    tab = lab.admin.open_tab(each("/", "/parts/{lab.mirror}"))
    tab.click(css("button[popovertarget]", showing: "Engineer"))
    tab.click(css("label", showing: "{name} (s.lee@example.com)"))
    expect tab.texts(css(".tests tbody a")) == ["By s.lee"]
  })
}

test "the histories say which of two supervisors of one name it was, even once they've left" {
  play(() => {
    (lab, (sue, _)) = (open_lab(), invited_as("Sue Park", "sue", :supervisor))
    (boss, boss_id) = invited_as("Sue Park", "boss2", :supervisor)
    set_limit_of(boss, lab.ann_id, "10:5 200:5")
    grant_until(boss, lab.ann_id, "10:7 200:7", "2027-03-05")
    set_part_limit(boss, lab.mirror, "10:6 200:6")
    lab.admin.send(Server.people.set_disabled(boss_id, true))

    (reader, by) = each((copy sue, "Sue Park (boss2@example.com)"), (copy lab.ann, "Sue Park"))
    tab = reader.open_tab("/engineers/{lab.ann_id}")
    expect tab.texts(css(".changes strong"))[..2]
      == ["{by} granted an increase through Mar 5, 2027", "{by} set the limit"]
    expect tab.is_visible("Rough road trial · granted by {by}")
    tab.visit("/parts/{lab.mirror}")
    expect tab.texts(css(".changes strong"))[0] == "{by} set the limit"
    expect tab.received_text().contains("@example.com") == (by != "Sue Park")
  })
}
