test "a repeat is dropped, in the same list or a later one" {
  var recent = Recent(max_slots)
  var first: List<Product> = [6, 8, 6]
  var second: List<Product> = [9, 8, 12]
  recent.drop_repeats(edit first)
  recent.drop_repeats(edit second)
  expect (first, second) == ([6, 8], [9, 12])
}

test "no product is lost, however few the slots" (slots: u8, products: List<Product>) {
  var recent = Recent(slots), kept = copy products
  recent.drop_repeats(edit kept)
  expect Set.of(kept) == Set.of(products)
}
