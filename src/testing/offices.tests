// The offices that scenes start from.
import server/scenarios { TestClient }
import ../../share/calendar { monday_to_saturday }
import ../../share/testing/examples { christmas }
import ../sample
import ./changes { add_destination, add_leg, publish_draft, set_season }
import ./staff { clerk, postmaster }

// Pat is the postmaster and Ann is a clerk. The other fields are ids.
pub data TestOffice { pat: TestClient, ann: TestClient, van: Text, ferry: Text, skerry: Text }

// For Friday, December 24, the deadlines are Thursday the 23rd for the mainland, and Monday the
// 20th for both islands, whose last ferry is on Tuesday.
pub fn small_office() -> TestOffice {
  (pat, ann) = (postmaster(), clerk("ann"))
  set_season(pat, christmas())
  van = add_leg(ann, "Van", monday_to_saturday, 1)
  ferry = add_leg(ann, "Ferry", [:tuesday, :friday], 1)
  skerry = add_destination(ann, "Skerry", [van, ferry])
  _ = add_destination(ann, "Mainland", [van])
  _ = add_destination(ann, "Holm", [van, ferry])
  TestOffice { pat, ann, van, ferry, skerry }
}

pub fn published_office() -> TestOffice {
  small = small_office()
  publish_draft(small.pat)
  small
}

// Loads the sample and publishes it, for Friday, December 24. Returns the postmaster.
pub fn published_sample() -> TestClient {
  pat = postmaster()
  pat.send(Server.sample.load())
  publish_draft(pat)
  pat
}
