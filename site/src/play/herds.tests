test "a herd's code reads back as that herd" (herd: Herd) {
  expect Herd.from_code(herd.code()) == herd
}

expect Herd.from_code("3") == Herd.chapter(:square)
expect Herd.from_code("wild-5-1234") == Herd.wild(5, 1234)

expect Herd.from_code(each("", "0", "8", "wild-5", "wild-9-1", "wild-5--1", "wild-5-4294967296"))
  is none
