import ./notation { groups, pins }

expect Pin.read("J-1.12") == Pin { connector: "J-1", number: 12 }

test "a pin needs a connector and a number" {
  expect Pin.read(each("", "A", "A.", ".1", "A.0", "A.251", "A.+1", "A.1.2", "A B.1")) is none
}

expect not has_no_repeats([pins("A.1 B.1"), pins("B.1 C.1")])
expect not has_no_repeats([pins("A.1 A.1")])

test "the order of pins and groups doesn't matter, and nor do pins that are alone" {
  expect matches(groups("A.1 B.1, A.2 B.2 C.1"), groups("C.1 A.2 B.2, A.3, B.1 A.1"))
}

test "a connection too many or too few is a mismatch" {
  measured = each(
    "",
    "A.1 B.1",
    "A.1 B.1, A.2 B.2",
    "A.1 B.1 A.2 B.2 C.1",
    "A.2 B.1, A.1 B.2 C.1",
    "A.1 B.1 A.3, A.2 B.2 C.1",
    "A.1 B.1, A.2 B.2 C.1, A.3 B.3",
  )
  expect not matches(groups("A.1 B.1, A.2 B.2 C.1"), groups(measured))
}
