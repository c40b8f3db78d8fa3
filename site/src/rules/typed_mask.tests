import ./question { Form }

test "every mask that a device can show reads back as its length" {
  for length in 8..=30 {
    for form in Form.all { expect parse(form.write(length)) == length }
    expect parse("{length}") == length
  }
}

test "any other mask is refused, with the reason" {
  for text in ["255.255.255.223", "255.0.255.0", "0.0.0.31"] { expect parse(text) fails :has_gap }
  for text in ["255.255.255.254", "255.255.255.255", "254.0.0.0", "0.0.0.0", "/7", "/31", "0"] {
    expect parse(text) fails :out_of_range
  }

  for text in ["", "/", "/33", "255", "mask"] { expect parse(text) fails :not_a_mask }
  expect parse("255.255.255") fails :malformed(:octet_count(3))
}
