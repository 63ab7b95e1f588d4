// Copies of a whole disk.
import ../../drive { Drive, SimulatedDisk, page_size }

with Drive = SimulatedDisk.new()

pub fn back_up() -> List<u8> {
  var image = List.filled(Drive.size() * page_size, u8(0))
  for page in 0..Drive.size() {
    Drive.read(u32(page), edit image[page * page_size..][..page_size])
  }

  image
}

pub fn restore(image: [u8]) {
  for page in 0..image.size / page_size { Drive.write(u32(page), image.chunk(page, page_size)) }
  Drive.flush()
}

pub fn disk_of(image: [u8]) -> SimulatedDisk {
  var disk = SimulatedDisk.new()
  with Drive = edit disk { restore(image) }
  disk
}
