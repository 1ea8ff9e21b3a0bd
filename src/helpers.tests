import ./taps { Tap, Taps, all_taps }

pub fn tap(label: Str) -> Tap {
  all_taps.first_where(each => each.label() == label) else panic("no such tap")
}

pub fn pair(west: Str, east: Str) -> Taps { Taps { west: tap(west), east: tap(east) } }
