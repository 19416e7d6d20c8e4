// A train's wagons, at four bytes each.
import ./motion { millimetre }

pub data Wagon {
  destination: u32,  // a siding
  length_mm: u16,
  friction: u16,  // the deceleration that it causes
}

pub inline fn Wagon.length(self) -> Int { Int(@length_mm) * millimetre }

// From the lowest bit up, a wagon is its length, its friction and as much of its destination as
// fits.
const length_bits = 11
const friction_bits = 15
const destination_bits = 32 - length_bits - friction_bits

type Overflow = u32 where it < 1 << (32 - destination_bits)

pub type Wagons {
  packed: List<u32> = [],
  // The rest of each destination, as far as the last wagon that needs it.
  overflow: List<Overflow> = [],
}
  claim @overflow.size <= @packed.size

// The wagons as a plain list, for claims.
pub spec fn Wagons.items(self) -> List<Wagon> {
  claim result.size == @packed.size

  range_list(0, @packed.size).map(index => unpack(@packed[index], @overflow.get(index) else 0))
}

// There's room for `capacity` wagons before it has to grow.
pub fn Wagons.new(capacity: Int = 0) -> Wagons {
  var wagons = Wagons {}
  wagons.packed.reserve_exact(capacity)
  wagons
}

pub fn Wagons.of(all: [Wagon]) -> Wagons {
  var wagons = Wagons(all.size)
  for wagon in all { wagons.push(wagon) }
  wagons
}

pub inline fn Wagons.size(self) -> Int {
  claim result == @items().size

  @packed.size
}

pub inline fn Wagons.push(edit self, wagon: Wagon) {
  require wagon.length_mm >> length_bits == 0, wagon.friction >> friction_bits == 0
  claim @items() == (old self).items() + [wagon]

  if wagon.destination >> destination_bits != 0 {
    @overflow.grow_to(@packed.size, 0)
    @overflow.push(wagon.destination >> destination_bits)
  }

  @packed.push(pack(wagon))
}

inline fn pack(wagon: Wagon) -> u32 {
  claim if wagon.length_mm >> length_bits == 0 and wagon.friction >> friction_bits == 0 {
    unpack(result, wagon.destination >> destination_bits) == wagon
  }

  u32(wagon.length_mm)
    | (u32(wagon.friction) << length_bits)
    | (wagon.destination <<% (32 - destination_bits))
}

pub fn Wagons.extend(edit self, later: Wagons) {
  claim @items() == (old self).items() + later.items()

  if not later.overflow.is_empty() { @overflow.grow_to(@packed.size, 0) }
  @overflow.extend(later.overflow)
  @packed.extend(later.packed)
}

pub inline fn Wagons.at(self, index: Int) -> Wagon {
  claim 0 <= index < @items().size and result == @items()[index]

  unpack(@packed[index], @overflow.get(index) else 0)
}

inline fn unpack(bits: u32, overflow: Overflow) -> Wagon {
  Wagon {
    destination: (bits >> (32 - destination_bits)) | (overflow << destination_bits),
    length_mm: u16(bits & ((1 << length_bits) - 1)),
    friction: u16((bits >> length_bits) & ((1 << friction_bits) - 1)),
  }
}

pub fn Wagons.list(self) -> List<Wagon> { List.filled_by(@size(), index => @at(index)) }

test "wagons come back as they went in" (numbers: List<(u32, u16, u16)>, split: u8) {
  all = numbers.map(((destination, length, friction)) => Wagon {
    destination: if length % 2 == 0 { destination % 70 } else { destination },
    length_mm: length % 2001,
    friction: friction % 19_621,
  })

  first = all.first_items(split)
  var wagons = Wagons.of(first)
  wagons.extend(Wagons.of(all[first.size..]))
  expect wagons.list() == all and wagons == Wagons.of(all)
}
