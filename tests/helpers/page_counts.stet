// Counts the pages that a report reads. The scripts in test/ use this too, so it isn't a .tests
// file.
import whenknown { Fact, Period, Store }
import ../../drive { Drive, SimulatedDisk }

pub data CountedReport { facts: List<Fact>, pages: Int }

// Asks a store that has just been opened, so that only its index pages are in the cache. With
// `is_present_cached`, so are the pages of the same report as it's known now.
pub fn counted_report(
  edit disk: SimulatedDisk,
  period: Period,
  known_at: Moment? = none,
  is_present_cached: Bool = false,
) -> CountedReport {
  var store = with Drive = edit disk { Store.open() }
  if is_present_cached {
    with Drive = edit disk { _ = store.report(period) }
  }

  before = disk.reads
  facts = with Drive = edit disk { store.report(period, known_at) }
  CountedReport { facts, pages: disk.reads - before }
}
