import ./samples { Tinkering, at, copied, drawn }

// People keep drafts and share links by these codes. If this fails, undo the change.
test "a code means what it always has" {
  (field, code) = each(
    (
      ". 6r 2b 4g 6y .\n2S 1r 5b 3g 1y 5F",
      "0624602153150000000000000000000164300164300000000000000000006bi",
    ),
    (
      "1r^ 6r> 2ov 5o< 3y 4y\n1g 6g 2c 5c 3b 4b\n1p 6p 2m 5m\n.\n. . . . 1S 6F<",
      "7ikt3416253416250000000000001u112233445566778800000000000000sts",
    ),
  )
  expect code_of(drawn(field)) == code and read_code(code) == drawn(field)
}

test "any draft is read back from its code" (tinkering: Tinkering) {
  draft = tinkering.draft()
  expect read_code(code_of(draft)) == draft
}

test "a field has one code, however it was built" {
  (a, b) = (at(5, 6), at(3, 1))
  start = copied("one-good-push")
  one_way = start.with_stone(a, 3).with_stone(b, 4).linked(a, b)
  other_way = start.with_stone(b, 4).with_stone(a, 1).linked(b, a)
  expect code_of(one_way) == code_of(other_way)
}

test "random text is refused" (text: Text) {
  expect read_code(text) is none
  expect read_code(text.first_bytes(63).pad_end(63, fill: '0')) is none
}
