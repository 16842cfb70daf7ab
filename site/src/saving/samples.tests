// Saves as they lie in players' browsers, for the other tests. They're spelled out here, and never
// taken from the page's code, so that a change which would lose them fails a test.
import test_tabs { TabStorageArea }

// Where each version of the page saves. An older page is one from before saves outlasted a crash.
pub const todays_area = TabStorageArea.unsent
pub const older_area = TabStorageArea.local

pub const logbook_key = "corner-the-mirage.logbook"
pub const drawing_key = "corner-the-mirage.sketch"
pub const stamp_key = "corner-the-mirage.latest-change"

pub fn walk_key(desert: Str) -> Text { "corner-the-mirage.walk/{desert}" }

// These are on either side of 1 March 2027, when a test's clock starts.
pub const in_the_past = `"2027-01-09T08:00:00.000Z"`
pub const in_the_future = `"2030-01-01T00:00:00.000Z"`

// Each part is in JSON, as in `["east","east"]`.
pub fn kept_walk(steps: Str, ahead: Str = "[]", changed_at: Str = in_the_past) -> Text {
  `{"steps":` + steps + `,"ahead":` + ahead + `,"changed_at":` + changed_at + `}`
}
