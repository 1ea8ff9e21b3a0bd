import ./helpers { tap_list }

expect study_of(tap_list("A1 A2 A3 B1"), day: 2) is none
expect study_of(tap_list("A1 A2 A3 B1 B2 B3"), day: none) is none

expect study_of(tap_list("A1 A2 A3 B1 B2"), day: 2)
  == Study { taps: tap_list("A1 A2 A3 B1 B2"), tickets: 50 }

expect study_of(tap_list("A1 A2 A3 B1 B2 B3 A1"), day: 7)
  == Study { taps: tap_list("A3 B1 B2 B3 A1"), tickets: 300 }
