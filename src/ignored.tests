import ./fixtures { variants_of }

test "listing a head or any of its variants ignores the word" {
  ignored = Ignored([each("mouse", "mice", "myce")], false, variants_of("mice myce\nmouse mice"))
  expect ignored.has("mouse") and not ignored.has("cat") and not ignored.has("1")
}

test "a number has only decimal digits, of any script" {
  ignored = Ignored([], true, Variants())
  expect ["0", "1611", "١٢", "१9"].all(word => ignored.has(word))
  expect not ["", "b52", "1st", "1'000", "xii", "三", "1\u{20e3}"].any(word => ignored.has(word))
}
