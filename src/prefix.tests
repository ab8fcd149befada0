fn parsed(text: Str) -> Prefix { Prefix.read(text) else panic("that's a prefix") }

test "a prefix is printed in its shortest form" {
  expect "{parsed("2001:0DB8:00a0:0::/48")}" == "2001:db8:a0::/48"
  expect "{parsed("8000::/1")}" == "8000::/1"
}

test "only an IPv6 prefix that has room for a /64 is read" {
  text = each(
    "",
    "2001:db8::",
    "2001:db8::1/48",
    "2001:db8:0:1::/48",
    "2001:db8::/65",
    "::/0",
    "10.0.0.0/8",
  )
  expect Prefix.read(text) is none
}

test "prefixes overlap when one is under the other" {
  (wide, narrow) = (parsed("2001:db8:a::/48"), parsed("2001:db8:a:ff00::/56"))
  expect wide.overlaps(wide) and wide.overlaps(narrow) and narrow.overlaps(wide)
  expect not wide.overlaps(parsed("2001:db8:b::/48"))
  expect not narrow.overlaps(parsed("2001:db8:a:fe00::/56"))
}
