// A converter's picture, once it has been checked against its job and measured.
import ./edges
import ./job { Job }
import ./legacy { Difference, Legacy, has_measured_truly }
import ./picture { Picture }
import ./screen { Screen }

pub type Conversion {
  pub readonly screen: Screen,
  pub readonly errors: List<Difference>,
  pub readonly added_edges: Int,
}
  claim @errors.size == @screen.shows_second.size

// **Rule 5.** Each error is the difference between the original's pixel and the screen's, and they
// add up to the screen's total.
pub spec fn Conversion.has_errors_against(self, original: Picture) -> Bool {
  @errors.size == original.pixels.size
    and @errors.sum() == @screen.total_error(original)
    and every position, error in @errors { error == @screen.error_at(original, position) }
}

pub fn Conversion.measure(job: Job, take screen: Screen) -> Conversion {
  claim result.screen == old screen and result.screen.obeys(job)
  claim if has_measured_truly() { result.has_errors_against(job.picture) }

  if not screen.obeys(job) { reject_screen() }
  shown = screen.picture().pixels
  errors = Legacy.differences(job.picture.pixels, shown)
  added_edges = edges.total(job.tiling, job.picture.pixels, shown)
  Conversion { screen, errors, added_edges }
}

fn reject_screen() -> never {
  panic("a converter broke a lock, the border or the display's limits")
}

pub fn Conversion.total_error(self) -> Int {
  claim result == @errors.sum()

  @errors.sum(error => Int(error))
}
