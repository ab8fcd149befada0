// IPv6 prefixes.
import addr
import u128 { U128 }

// Every subnet is a /64, since hosts configure their own addresses only under one of those.
const subnet_length = 64

pub type Length = Int where 1 <= it <= subnet_length

// A provider's prefix, or a subnet's.
pub type Prefix { pub readonly first: U128, pub readonly length: Length }
  // No bit is set after the prefix.
  claim @first.low == 0 and (@first.high <<% (@length - 1)) <<% 1 == 0

pub Prefix is Equal

pub Prefix is Shown {
  fn text(self) -> Text { "{addr.Addr.v6(@first.high, @first.low)}/{@length}" }
}

pub Prefix is FromText {
  misfit = "must be an IPv6 prefix of 1 to 64 bits with none set after them, such as 2001:db8::/48"

  fn read(text: Str) -> Prefix? {
    net = try addr.parse_net(text)
    :v6(high, low) = net.first else return none
    Prefix.of(U128 { high, low }, try Length.of(net.prefix_length))
  }
}

// Returns none if `first` has a bit set after the prefix.
pub fn Prefix.of(first: U128, length: Length) -> Prefix? {
  if first.shl(length) != u128.zero { return none }
  Prefix { first, length }
}

// Whether some address is under both prefixes.
pub fn Prefix.overlaps(self, other: Prefix) -> Bool {
  bits_below = 128 - min(@length, other.length)
  @first.shr(bits_below) == other.first.shr(bits_below)
}
