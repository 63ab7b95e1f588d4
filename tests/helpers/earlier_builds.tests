// The disks that earlier builds wrote, and what those builds can open. No build today can write
// these files again, so their bytes must never change.
//
// A build is known here by the newest Format that it had.
import whenknown { Store }
import ../../drive { Drive }
import ../../engine/format { Format }
import ../../engine/layout
import ./backups { restore }

// The first release wrote this with a log of 4 pages. It made the first six commits of that disk's
// test in earlier_disks.tests, and migrated before the third and the fifth.
pub const first_format: [u8] = embed "../first_format.disk"

// The first release made the story's two commits with a log of one page, and migrated.
pub const first_spring: [u8] = embed "../first_spring.disk"

// A build of `:packed`, whose header didn't count the log's commits yet, wrote this with a log of 4
// pages. It migrated the story's first commit, made the second, and sealed through 2062-09-14.
pub const second_format: [u8] = embed "../second_format.disk"

// The last build of `:packed` made the story's two commits with a log of one page, and migrated.
// The builds between the first release and that one wrote the same bytes. Page 6 is its history.
pub const second_spring: [u8] = embed "../second_spring.disk"

// The last build of `:with_reasons` made the story's two commits, with their reasons and a log of
// one page, and migrated between them.
pub const third_spring: [u8] = embed "../third_spring.disk"

// The last build of `:with_rewordings` made the first 107 monthly commits of earlier_disks.tests
// with a log of 9 pages, and migrated before the last. None has a reason, so the disk is `:packed`.
pub const fourth_monthly: [u8] = embed "../fourth_monthly.disk"

pub fn store_of(image: [u8]) -> Store {
  restore(image)
  Store.open()
}

// The story as it was kept before there were reasons. The test is run with each such disk.
pub fn store_from_before_reasons() -> Store {
  store_of(if each(false, true) { first_spring } else { second_spring })
}

// A build goes by a whole copy of the header in its own format or an earlier one. With none, it
// reports damage and writes nothing.
pub fn is_open_to_builds_of(newest: Format) -> Bool {
  var bytes = layout.blank_page()
  for page in 0..u32(2) {
    Drive.read(page, edit bytes)
    is_known = Format.all[..Int(newest) + 1].any(format => bytes[4..].starts_with(format.magic))
    if is_known and layout.is_stamped(page, bytes) { return true }
  }

  false
}
