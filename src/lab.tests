// The lab that most scenes begin with: an admin, an engineer called Ann, and one part, a mirror.
import server/scenarios { TestClient }
import ../share/curve { curve_of }
import ./account { signed_in }
import ./engineers { set_limit_of }
import ./parts { add_part }
import ./people { invited }
import ./plans { Details, Report, Title }

pub type Lab { pub admin: TestClient, pub ann: TestClient, pub ann_id: Text, pub mirror: Text }

// `part` is the mirror's limit, and `standing` is Ann's.
pub fn open_lab(part: Str = "10:8 200:8", standing: Str = "10:4 200:4") -> Lab {
  (admin, (ann, ann_id)) = (signed_in("admin"), invited("ann"))
  set_limit_of(admin, ann_id, standing)
  Lab { admin, ann, ann_id, mirror: add_part(admin, "Mirror", part) }
}

pub fn Lab.details(self, title: Title, points: Str) -> Details {
  Details { title, part_id: @mirror, points: curve_of(points) }
}

// Has Ann save a test of the mirror.
pub fn Lab.plan(self, title: Title, points: Str) -> Text {
  @ann.send(Server.plans.add(@details(title, points)))
}

pub fn Lab.report(self, id: Str) -> Report { @ann.send(Server.plans.one(id)) }
pub fn Lab.passes(self, id: Str) -> Bool { @report(id).verdict.passes() }
