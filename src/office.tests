// The people and the manual that most scenes begin with.
import test_tabs { BrowserTab }
import server/scenarios { TestClient }
import ./manuals { Settings }
import ./people { invited }
import ./team

// Mia manages the manual, which Ann puts into German and Bo into Swedish.
pub data Office { manual_id: Text, mia: TestClient, ann: TestClient, bo: TestClient }

pub fn Office.new() -> Office {
  (mia, _) = invited("mia", :manager)
  ((ann, ann_id), (bo, bo_id)) = (invited("ann"), invited("bo"))
  manual_id = mia.send(Server.manuals.create(Settings { title: "Kettle", limit: 2 }))
  mia.send(Server.team.add(manual_id, bo_id, "Swedish"))
  mia.send(Server.team.add(manual_id, ann_id, "German"))
  Office { manual_id, mia, ann, bo }
}

pub fn Office.open(self, person: TestClient, screen: Str = "") -> BrowserTab {
  address: Text = "/manuals/{@manual_id}{screen}"
  person.open_tab(address)
}
