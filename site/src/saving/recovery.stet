// Notices when the browser puts back what a crash had taken.
//
// That happens a moment after the page opens, and is heard just as another tab's save would be. To
// tell them apart, the time of each change to a walk is stamped twice under one key: in :unsent,
// which is put back, and in :local, which isn't.
import storage

const stamp_key = "corner-the-mirage.latest-change"

live lasting_stamp = storage.slot(
  stamp_key,
  Moment.epoch(),
  area: :unsent,
  shows_notice: false,
  on.outside_change: hear_stamp(),
)

live losable_stamp = storage.slot(stamp_key, Moment.epoch(), shows_notice: false)

var opened_at = Clock.now()

// Whether what a crash had taken has been put back since the page opened.
pub var has_recovered = false

// Another tab's stamp would be made while this page is open, and would be in both areas.
fn hear_stamp() {
  @losable_stamp.read_again()
  is_from_before_this_page = @lasting_stamp.value < @opened_at
  has_lost_its_twin = @lasting_stamp.value > @losable_stamp.value
  if is_from_before_this_page or has_lost_its_twin { @has_recovered = true }
}

// Returns the time of a new change. It comes after the last, even if the clock has been set back.
pub fn stamp_change() -> Moment {
  next = max(max(@lasting_stamp.value, @losable_stamp.value) + 1ms, Clock.now())

  // The twin goes first, so that it's there by the time that another tab looks for it.
  @losable_stamp.set(next)
  @lasting_stamp.set(next)
  next
}
