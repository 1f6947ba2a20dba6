expect parse("OBJECTIVE shop 99.9999")
  == :change(:set_objective("shop", Objective { target: 99.9999 }))

test "a target is over 0, under 100, and never rounded" {
  target = each("0", "100", "-1", "99.99995", "99.9%", "nan", "99 9 9", "")
  expect parse("OBJECTIVE shop {target}") fails :malformed
}

expect parse(each("", "objective shop 99", "GET / HTTP/1.1")) fails :unknown_command
