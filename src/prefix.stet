// IPv6 prefixes, and the subnets under them.
import addr
import u128 { U128 }

// Every subnet is a /64, since hosts configure their own addresses only under one of those.
const subnet_length = 64

pub type Length = Int where 1 <= it <= subnet_length

// A provider's prefix, or a subnet's.
pub type Prefix { pub readonly first: U128, pub readonly length: Length }
  // No bit is set after the prefix.
  claim @first.low == 0 and (@first.high <<% (@length - 1)) <<% 1 == 0

pub Prefix is Equal

pub Prefix is Shown {
  fn text(self) -> Text { "{addr.Addr.v6(@first.high, @first.low)}/{@length}" }
}

pub Prefix is FromText {
  misfit = "must be an IPv6 prefix of 1 to 64 bits with none set after them, such as 2001:db8::/48"

  fn read(text: Str) -> Prefix? {
    net = try addr.parse_net(text)
    :v6(high, low) = net.first else return none
    Prefix.of(U128 { high, low }, try Length.of(net.prefix_length))
  }
}

// Returns none if `first` has a bit set after the prefix.
pub fn Prefix.of(first: U128, length: Length) -> Prefix? {
  if first.shl(length) != u128.zero { return none }
  Prefix { first, length }
}

// Whether the addresses that begin with these 64 bits are under the prefix.
spec fn Prefix.covers(self, high: u64) -> Bool {
  high >> (64 - @length) == @first.high >> (64 - @length)
}

// Whether some address is under both prefixes.
pub fn Prefix.overlaps(self, other: Prefix) -> Bool {
  claim result == (@covers(other.first.high) or other.covers(@first.high))

  bits_below = 128 - min(@length, other.length)
  @first.shr(bits_below) == other.first.shr(bits_below)
}

// Whether the whole prefix is global (2000::/3) or unique local (fc00::/7), as a provider's is.
pub fn Prefix.is_routable(self) -> Bool {
  claim result == (@lies_between(0x2000, 0x3fff) or @lies_between(0xfc00, 0xfdff))

  (@length >= 3 and @first.high >> 61 == 0b001)
    or (@length >= 7 and @first.high >> 57 == 0b1111_110)
}

// Whether the first and last addresses under the prefix both begin with 16 bits in this range.
spec fn Prefix.lies_between(self, lowest: u64, highest: u64) -> Bool {
  last = @first.high | ((u64(1) << (64 - @length)) - 1)
  lowest <= @first.high >> 48 and last >> 48 <= highest
}

// The bits between a provider's prefix and the 64th. It's written in hex, as it is in an address.
pub data SubnetId { bits: u64 }

pub SubnetId is Ordered

pub SubnetId is Shown {
  fn text(self) -> Text { @bits.hex(1) }
}

pub SubnetId is FromText {
  misfit = `must be 1 to 16 hex digits, such as "2a" or "0x2a"`

  // The sheet shows an ID with 0x before it.
  fn read(text: Str) -> SubnetId? {
    digits = text.strip_prefix("0x") else text.trim_prefix("0X")
    if digits.is_empty() or digits.size > 16 { return none }
    var bits: u64 = 0
    for byte in digits.bytes { bits = (bits <<% 4) | u64(try byte.to_digit(16)) }
    SubnetId { bits }
  }
}

// How many bits this prefix leaves for a subnet ID.
pub fn Prefix.id_width(self) -> Int { subnet_length - @length }

pub fn Prefix.has_room_for(self, id: SubnetId) -> Bool {
  claim result == (id.bits < u64(1) << (64 - @length))

  id.bits >> @id_width() == 0
}

// Returns the /64 with this ID, or none if the ID is wider than the prefix leaves room for.
pub fn Prefix.subnet(self, id: SubnetId) -> Prefix? {
  claim (result is not none) == (id.bits < u64(1) << (64 - @length))
  claim if result is some(net) {
    net.length == 64
      and net.first.high >> (64 - @length) == @first.high >> (64 - @length)
      and net.first.high & ((u64(1) << (64 - @length)) - 1) == id.bits
  }

  if not @has_room_for(id) { return none }
  id_in_place = U128 { low: id.bits }.shl(128 - subnet_length)
  Prefix { first: @first.bit_or(id_in_place), length: subnet_length }
}

// Renumbering never puts two subnets on the same addresses.
pub proof fn subnets_stay_apart(provider: Prefix, a: SubnetId, b: SubnetId) {
  claim if provider.subnet(a) is some(one) and provider.subnet(b) is some(other) {
    one.overlaps(other) == (a == b)
  }
}

// Prefixes that don't overlap have no address in common.
pub proof fn no_common_address(first: Prefix, second: Prefix, high: u64) {
  require not first.overlaps(second)

  claim not (first.covers(high) and second.covers(high))
}

// So a /64 can't come from both.
pub proof fn providers_stay_apart(first: Prefix, second: Prefix, a: SubnetId, b: SubnetId) {
  require not first.overlaps(second)

  claim if first.subnet(a) is some(one) and second.subnet(b) is some(other) { one != other }

  if first.subnet(a) is some(one) { no_common_address(first, second, one.first.high) }
}
