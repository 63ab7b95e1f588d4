import ../drive { SimulatedDisk, page_size }

with Drive = SimulatedDisk.new()

type SmallPage = u32 where it < 5
type Step = write(SmallPage, u8) | read(SmallPage)

test "a read returns what was last written" (steps: List<Step>) {
  var cache = PageCache.new(each(1, 3)), written = Map<u32, (PageRef, u8)>()
  for step in steps {
    match step {
      :write(page, byte) => written[page] = (cache.write(page, [byte; page_size]), byte)
      :read(page) => if written.get(page) is some((ref, byte)) {
        expect cache.read(ref) == [byte; page_size]
      }
    }
  }
}

test "pages that fit in the cache are read from the disk once" {
  var cache = PageCache.new(3)
  refs = List.filled_by(3, page => cache.write(u32(page), [1; page_size]))
  for ref in refs + refs { _ = cache.read(ref) }
  expect Drive.reads == 3
}

test "a damaged or outdated page is reported each time" {
  var cache = PageCache.new(3)
  ref = cache.write(4, [1; page_size])
  if each(false, true) { Drive.damage(4, 4095) } else { _ = cache.write(4, [2; page_size]) }
  for _ in 0..2 { expect cache.read(ref) fails Damaged { page: 4 } }
}
