fn parsed(text: Str) -> Prefix { Prefix.read(text) else panic("that's a prefix") }

test "a prefix is printed in its shortest form" {
  expect "{parsed("2001:0DB8:00a0:0::/48")}" == "2001:db8:a0::/48"
  expect "{parsed("8000::/1")}" == "8000::/1"
}

test "only an IPv6 prefix that has room for a /64 is read" {
  text = each(
    "",
    "2001:db8::",
    "2001:db8::1/48",
    "2001:db8:0:1::/48",
    "2001:db8::/65",
    "::/0",
    "10.0.0.0/8",
  )
  expect Prefix.read(text) is none
}

test "prefixes overlap when one is under the other" {
  (wide, narrow) = (parsed("2001:db8:a::/48"), parsed("2001:db8:a:ff00::/56"))
  expect wide.overlaps(wide) and wide.overlaps(narrow) and narrow.overlaps(wide)
  expect not wide.overlaps(parsed("2001:db8:b::/48"))
  expect not narrow.overlaps(parsed("2001:db8:a:fe00::/56"))
}

test "a routable prefix is wholly global or unique local" {
  for text in ["2000::/3", "3fff:ffff:ffff:ffff::/64", "fc00::/7", "fdff:ffff:ffff:ffff::/64"] {
    expect parsed(text).is_routable()
  }

  for text in ["::/2", "1fff::/16", "4000::/3", "fbff::/16", "fc00::/6", "fe00::/7", "8000::/1"] {
    expect not parsed(text).is_routable()
  }
}

fn mapped(provider: Str, id: Str) -> Text? {
  net = try parsed(provider).subnet(SubnetId.read(id) else panic("that's an ID"))
  "{net}"
}

test "a subnet keeps its ID under a prefix of any length" {
  expect mapped("2001:db8:a::/48", "2a") == "2001:db8:a:2a::/64"
  expect mapped("2001:db8:b:100::/56", "002A") == "2001:db8:b:12a::/64"
  expect mapped("2001:db8::/32", "1002a") == "2001:db8:1:2a::/64"
  expect mapped("2001:db8:0:80::/57", "7f") == "2001:db8:0:ff::/64"
  expect mapped("2001:db8:0:1::/64", "0") == "2001:db8:0:1::/64"
  expect mapped("8000::/1", "7fffffffffffffff") == "ffff:ffff:ffff:ffff::/64"
}

test "an ID that's one bit too wide is refused" {
  expect mapped("2001:db8:b:100::/56", "100") is none
  expect mapped("2001:db8:0:80::/57", "80") is none
  expect mapped("2001:db8:0:1::/64", "1") is none
  expect mapped("8000::/1", "8000000000000000") is none
}

test "an ID is 1 to 16 hex digits, after at most one 0x" {
  lead = each("", "0x", "0X")
  for rest in ["", "-1", "+1", "g", " 1", "10000000000000000", "x2a", "00x2a"] {
    expect SubnetId.read("{lead}{rest}") is none
  }

  expect SubnetId.read(each("0x0x2a", "0x0X2a", "0X0x2a", "0X0X2a")) is none
}

test "an ID reads back as it's printed, with or without 0x" (id: SubnetId) {
  for lead in ["", "0x", "0X"] { expect SubnetId.read("{lead}{id}") == id }
}

test "a prefix reads back as it's printed" (high: u64, length: Length) {
  first = U128 { high }.shr(128 - length).shl(128 - length)
  provider = Prefix.of(first, length) else panic("the bits after it were cleared")
  expect Prefix.read("{provider}") == provider
}
