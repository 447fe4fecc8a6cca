test "each product of two sizes is listed once" {
  expect pair_products([2, 3, 4, 6, 40], 80) == [4, 6, 8, 9, 12, 16, 18, 24, 36, 80]
}
