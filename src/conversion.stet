// A converter's picture, once it has been checked against its job and measured.
import ./edges
import ./job { Job }
import ./legacy { Difference, Legacy }
import ./screen { Screen }

// Only `measure` makes one, so the errors are always those of the screen.
pub type Conversion {
  pub readonly screen: Screen,
  pub readonly errors: List<Difference>,
  pub readonly added_edges: Int,
}
  claim @errors.size == @screen.shows_second.size

pub fn Conversion.measure(job: Job, take screen: Screen) -> Conversion {
  claim result.screen == old screen and result.screen.obeys(job)

  if not screen.obeys(job) { panic("a converter broke a lock or the display's limits") }
  shown = screen.picture().pixels
  errors = Legacy.differences(job.picture.pixels, shown)
  added_edges = edges.total(job.tiling, job.picture.pixels, shown)
  Conversion { screen, errors, added_edges }
}

pub fn Conversion.total_error(self) -> Int {
  claim result == @errors.sum()

  @errors.sum(error => Int(error))
}
