// Finds the enabled devices that share addresses.
import ./address_map { Region }
import ./span { Address, Span }

// `first` and `second` are positions in the list of regions, and `common` is what they share.
pub data Overlap { first: Size, second: Size, common: Span }

// Whether two different enabled devices both answer at this address of one space.
pub spec fn clash(a: Region, b: Region, address: Address) -> Bool {
  a.is_enabled
    and b.is_enabled
    and a.device != b.device
    and a.space == b.space
    and a.span.has(address)
    and b.span.has(address)
}

pub spec fn is_real(overlap: Overlap, regions: [Region]) -> Bool {
  overlap.first < overlap.second < regions.size
    and regions[overlap.first].space == regions[overlap.second].space
    and every address: Address {
      overlap.common.has(address) == clash(regions[overlap.first], regions[overlap.second], address)
    }
}

// Whether every clash between this region and a later one is listed.
spec fn has_all_after(overlaps: [Overlap], regions: [Region], first: Int) -> Bool {
  every second in first + 1..regions.size {
    every address: Address {
      if clash(regions[first], regions[second], address) { lists(overlaps, first, second) }
    }
  }
}

pub spec fn lists(overlaps: [Overlap], first: Int, second: Int) -> Bool {
  any overlap in overlaps { overlap.first == first and overlap.second == second }
}

pub fn find(regions: [Region]) -> List<Overlap> {
  proved require address_map.is_in_order(regions)

  claim every overlap in result { is_real(overlap, regions) }
  claim every first in 0..regions.size { has_all_after(result, regions, first) }

  // A disabled device is never blamed.
  claim every overlap in result {
    regions[overlap.first].is_enabled and regions[overlap.second].is_enabled
  }

  var overlaps = List<Overlap>()
  for first in 0..regions.size { overlaps.append(find_after(regions, first)) }

  overlaps
}

fn find_after(regions: [Region], first: Size) -> List<Overlap> {
  proved require first < regions.size and address_map.is_in_order(regions)
  claim every overlap in result { is_real(overlap, regions) }
  claim has_all_after(result, regions, first)

  var overlaps = List<Overlap>()
  a = regions[first]
  if not a.is_enabled { return overlaps }

  for second in first + 1..regions.size {
    b = regions[second]
    if b.space != a.space { break }

    // The regions are sorted, so once one starts past a's end, all the rest do.
    common = a.span.intersection(b.span) else break
    if b.is_enabled and b.device != a.device { overlaps.push(Overlap { first, second, common }) }
  }

  overlaps
}
