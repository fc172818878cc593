// Both converters' pictures. Whatever the C or the search does, a Comparison keeps the rules.
import ./conversion { Conversion }
import ./draft { EdgeWeight }
import ./job { Job }
import ./legacy { Legacy, has_measured_truly }
import ./search

pub type Comparison {
  pub readonly job: Job,
  pub readonly baseline: Conversion,  // the old converter's
  pub readonly improved: Conversion,
}
  // **Rules 2, 3 and 7.** Each palette fits the display, starts with any border and has no
  // color twice, and each locked pixel is unchanged.
  claim @baseline.screen.obeys(@job) and @improved.screen.obeys(@job)

  // **Rule 4.** The new picture's total error is no more than the old one's.
  claim @improved.errors.sum() <= @baseline.errors.sum()

// It can't reach a clock, a random number or a file, so the pictures depend only on its arguments
// and the C's answers.
pub fn Comparison.new(take job: Job, edge_weight: EdgeWeight) -> Comparison uses Legacy {
  claim result.job == old job

  // **Rules 4 and 5.** The errors that are compared are those of the two screens themselves.
  claim if has_measured_truly() {
    result.baseline.has_errors_against(job.picture)
      and result.improved.has_errors_against(job.picture)
      and result.improved.screen.total_error(job.picture)
        <= result.baseline.screen.total_error(job.picture)
  }

  // The picture to beat is the old converter's own, for this job.
  claim legacy.convert(job) returned result.baseline.screen

  // The new picture is the search's own, for the edge weight that was given.
  claim search.improve(job, result.baseline, edge_weight) returned result.improved.screen

  // If the old converter left the picture as it was, so does the search.
  claim if has_measured_truly() and result.baseline.screen.is_exactly(job.picture) {
    result.improved.screen.is_exactly(job.picture)
  }

  // The search's picture passes both checks. Only a fault in the C can fail one.
  claim before conversion.reject_screen() { not search.improve called or not has_measured_truly() }
  claim before reject_total() { not has_measured_truly() }

  baseline = Conversion.measure(job, legacy.convert(job))
  improved = Conversion.measure(job, search.improve(job, baseline, edge_weight))
  if improved.total_error() > baseline.total_error() { reject_total() }

  Comparison { job, baseline, improved }
}

fn reject_total() -> never { panic("the search did worse than the old converter") }
