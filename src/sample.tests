fn first_half(size: Size, passage_size: PassageSize, seed: Int) -> List<Bool> {
  var rng = random.new(seed)
  (half, _) = halves(size, passage_size, edit rng)
  List.filled_by(size, position => half.has(position))
}

test "halves are made of whole passages, and are even to within two" (size: u8, seed: Int) {
  passage_size = each(1, 7, 1000)
  half = first_half(size, passage_size, seed)
  expect (2 * half.count(has => has) - Int(size)).abs() < 2 * passage_size
  for passage in half.chunks(passage_size) { expect passage.all(has => has == passage[0]) }
}

test "the seed decides the halves" {
  expect first_half(100, 1, 1) == first_half(100, 1, 1)
  expect first_half(100, 1, 1) != first_half(100, 1, 2)
}

test "the whole period has every word" (position: Size) { expect Sample.whole().has(position) }
