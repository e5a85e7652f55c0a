fn ruler(start: Int, length: Int, pixels: Int) -> Ruler {
  Ruler.checked(start, length, pixels) else panic("the test's ruler is valid")
}

test "pixels share out a length that they don't divide" {
  three = ruler(-5, 10, 3)
  expect List.filled_by(10, i => Int(three.pixel_at(i - 5))) == [0, 0, 0, 0, 1, 1, 1, 2, 2, 2]
  expect List.filled_by(4, pixel => Int(three.start_of(pixel))) == [-5, -1, 2, 5]
  expect List.filled_by(3, pixel => Int(three.middle_of(pixel))) == [-3, 0, 3]
}

test "the longest and densest ruler doesn't overflow" {
  longest = ruler(each(-max_length, 0), max_length, each(1, max_length - 1, max_length))
  expect longest.pixel_at(longest.span.end - 1) == longest.pixels - 1
  expect longest.start_of(longest.pixels) == longest.span.end
}

expect Ruler.checked(0, 0, 0) is none
expect Ruler.checked(0, 10, 11) is none
expect Ruler.checked(max_length - 9, 10, 5) is none
expect Ruler.checked(Int.max_value(), Int.max_value(), 1) is none
expect Ruler.checked(Int.min_value(), 10, 1) is none
