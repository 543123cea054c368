import ./helpers { FewShirts }

expect shape_of([4, 8, 4]) == shape_of([8, 4, 8])
expect shape_of([4, 8, 4, 9]) == shape_of([7, 2, 7, 4])

// Neither merging two players nor reversing the order is a renaming.
expect shape_of([4, 8, 4, 9]) != shape_of([4, 8, 4, 8])
expect shape_of([4, 8, 4, 9]) != shape_of([9, 4, 8, 4])

expect shape_of([4, 8, 4, 9]).letters() == "ABAC"
expect shape_of([9, 4, 8, 4, 0]).letters() == "ABCBD"
expect shape_of([6, 8, 10, 6]).player_count() == 3 and shape_of([6, 8, 10, 6]).pass_count() == 3
expect shape_of([6, 8, 10, 8]).comes_back() and not shape_of([6, 8, 10, 9]).comes_back()

test "two touches get the same role just when they're by the same player" (few: List<FewShirts>) {
  shirts: List<Shirt> = few.map(shirt => Shirt(shirt))
  roles = shape_of(shirts).roles()
  for i in 0..shirts.size {
    for j in 0..i { expect (roles[i] == roles[j]) == (shirts[i] == shirts[j]) }
  }
}
