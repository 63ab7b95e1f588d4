import random
import ../drive { Drive, SimulatedDisk }
import ./rewrite { Fanout }
import ./rows { dawn_of_time }
import ./space { Space, accounts_for }

with Drive = SimulatedDisk.new()

test "a leaf of the longest reasons, with nothing in common, reads back the same" (seed: u64) {
  var rng = random.new(seed)
  reasons = List.filled_by(Reason.sure_to_fit + 5, index => {
    first_day = i32(rng.between(dawn_of_time, end_of_time))
    Reason {
      license: rng.next(),
      at: Int.wrap(rng.next()),
      first_day,
      last_day: if rng.chance(0.2) {
        end_of_time
      } else {
        i32(rng.between(first_day, end_of_time))
      },
      text: "가".repeat(99) + index.zero_pad(3),
      rewords: if rng.chance(0.5) { none } else { Int.wrap(rng.next()) },
    }
  })

  (page, size) = Reason.pack(reasons)
  expect size >= Reason.sure_to_fit and Reason.unpack(page) == reasons[..size]
}

test "the parts of a split correction share its text" {
  reasons = List.filled_by(500, part => {
    Reason {
      license: 7,
      at: 5,
      first_day: i32(2 * part),
      last_day: i32(2 * part),
      text: "a".repeat(300),
    }
  })

  (page, size) = Reason.pack(reasons)
  expect size == 500 and Reason.unpack(page) == reasons
}

test "a rewording that repeats the text before it is still read back as a rewording" {
  given = Reason { license: 7, at: 5, first_day: 0, last_day: 9, text: "A" }
  reasons = [given, Reason { ..given, at: 6, rewords: 5 }, Reason { ..given, at: 7 }]
  expect Reason.unpack(Reason.pack(reasons).0) == reasons
}

const year = 365 * 24h.micros()

fn reasons_of_year(edit rng: random.Rng, number: Int) -> List<Reason> {
  all = List.filled_by(4 * 3, index => {
    first_day = i32(3 * (index % 3))
    Reason {
      license: u64(index / 3),
      at: number * year,
      first_day,
      last_day: first_day + i32(rng.below(3)),
      text: "{rng.below(3)}".repeat(if rng.chance(0.5) { most_reason_bytes } else { 1 }),
    }
  })

  all.filter(_ => rng.chance(0.7))
}

test "a search finds what a look at every reason does, and no page is lost" (seed: u64) {
  var rng = random.new(seed), cache = PageCache.new(2), space = Space.new(0, [])
  var roots = shelves.empty, all = List<Reason>()

  // These are more years than there are shelves for.
  for number in [-1, 0, 1, 2, 3, 30, 31] {
    added = reasons_of_year(edit rng, number)
    var rewriter = Rewriter<Reason>.new(space, Fanout { rows: 4, children: 4 })
    shelve(edit rewriter, edit cache, edit roots, added)
    space = rewriter.into_space()
    all.extend(added)
  }

  expect accounts_for(space, 0, shelves.list_pages(edit cache, roots))
  for _ in 0..20 {
    (license, day) = (u64(rng.below(5)), i32(rng.below(9)))
    (start, end) = (rng.between(-2, 3) * year, rng.between(0, 40) * year)
    scope = Scope { license, first_day: day, last_day: day + 2, earlier: start, later: end }
    expect collect(edit cache, roots, scope).sorted_by(reason => reason.at)
      == all.filter(reason => {
        reason.license == license
          and start < reason.at <= end
          and max(reason.first_day, day) <= min(reason.last_day, day + 2)
      })
  }
}
