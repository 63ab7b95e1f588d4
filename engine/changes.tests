import random
import ../tests/helpers/timeline { Timeline, answers }

test "each day has the plain version's row, with or without blocks and a summary" (seed: u64) {
  var rng = random.new(seed), changes = Changes(), timeline = Timeline(), moments = List<Micros>()
  stored = Row { license: 7, count: 1, first_day: 20, last_day: 400, known_from: -1 }
  timeline.insert(stored)
  summary_chance = if rng.chance(0.5) { 0.0 } else { 0.1 }
  for commit in 0..u32(rng.between(1, 40)) {
    moments.push(10 * commit)
    for _ in 0..rng.below(25) {
      first_day = i32(if rng.chance(0.9) { 10 * commit + rng.below(10) } else { rng.below(500) })
      last_day = first_day + i32(rng.below(4))
      count: u64? = if rng.chance(0.1) { none } else { u64(too_large - 2 + rng.below(5)) }
      changes.add(commit, first_day, last_day, count)
      timeline.correct(Change { license: 7, first_day, last_day, count }, 10 * commit)
    }

    if rng.chance(summary_chance) { changes.summarize() }
  }

  for _ in 0..60 {
    day = i32(rng.below(500))
    commits = if rng.chance(0.5) { moments.size } else { rng.below(moments.size) }
    end = changes.made_by(Progress { commits, share: rng.below(1 << 16) })
    found = changes.row_on(7, day, end, moments, () => if answers(stored, day, 0) {
      stored
    } else {
      none
    })

    expected = timeline.find(day, 10 * commits - 1)
    expect found == expected.map(row => Row { ..row, known_until: rows.still_believed })
  }
}
