test "a column of any width reads back the same" (any_numbers: List<u64>) {
  largest = mask_of(each(0..=64))
  width = width_of(largest)
  numbers = any_numbers.map(number => number & largest) + [largest, 0, largest]
  size = bytes_for(numbers.size * width)
  var bytes = List.filled(size + padding, u8(0xee))
  expect store_column(edit bytes, numbers.size, width, index => numbers[index]) == size
  expect List.filled_by(numbers.size, index => load(bytes, index * width, mask_of(width)))
    == numbers
}

test "a bias keeps the order of numbers" (a: Int, b: Int) {
  expect unbiased(biased(a)) == a and (biased(a) < biased(b)) == (a < b)
}
