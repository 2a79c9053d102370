import ./wind { Heading }

test "a link may have up to five nights, with or without a best" {
  south = Wind { heading: Heading.s, force: 2 }
  count = each(0..=5)
  winds = List.filled(count, south)
  expect GameLink.read("0o".repeat(count), none) == GameLink { winds, best: none }
  expect GameLink.read("0o".repeat(count), "0o0o0o0o0o")
    == GameLink { winds, best: List.filled(5, south) }
}

expect GameLink.read(each("0", "2o", "0o 0", "é", "0o0o0o0o0o0o"), none) is none
expect GameLink.read("0o", each("", "0o0o0o0o", "0o0o0o0o2o", "0o0o0o0o0o0o")) is none
expect GameLink.read(none, "0o0o0o0o0o") is none
