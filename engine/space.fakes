// Whether each page from `start` on is either free or in this list, and just once.
pub fn accounts_for(space: Space, start: Size, in_use: [PageNumber]) -> Bool {
  pages = space.free + in_use.list()
  pages.sorted() == List.filled_by(space.end - start, index => u32(start + index))
}
