// The computer's two chance decisions: which wrestler to enter, and which tap to draw from its hat.
// In a tournament it also plays its wrestlers against each other.
import random { Rng }
import ./bout { Bout }
import ./computer { Lesson, Plan }
import ./stance { Stance, cut }
import ./study { Study, favored_tap }
import ./taps { Side, Tap, Taps }

pub table Rival | title: Str     | height: Int | feet: Int | arms: Int {
  ox            | "the Ox"       | 4           | 4         | 4
  crane         | "the Crane"    | 5           | 2         | 5
  pagoda        | "the Pagoda"   | 5           | 5         | 2
  mantis        | "the Mantis"   | 3           | 3         | 6
  tortoise      | "the Tortoise" | 3           | 6         | 3
  crab          | "the Crab"     | 2           | 5         | 5
}

pub fn Rival.stance(self) -> Stance {
  claim never panics

  cut(@height, @feet, @arms) catch _ { panic("a rival's cut doesn't fit the paper") }
}

pub fn pick_rival(edit rng: Rng) -> Rival uses nothing { Rival.all[rng.below(Rival.all.size)] }

pub data Pick { tap: Tap, hat: List<Tap>, lesson: Lesson? = none }

pub fn pick_tap(bout: Bout, side: Side, study: Study?, edit rng: Rng) -> Pick uses nothing {
  require not bout.is_over()
  claim result.hat == computer.plan(bout, side, study).hat and result.hat.has(result.tap)

  // The lesson that's told is the one that filled the hat.
  claim result.lesson?.study == study
  claim if result.lesson is some(told) { told.favored == favored_tap(bout, side, told.study) }

  // One draw decides it, and that's among all of the tickets.
  claim Rng.below.calls.size == 1
  claim last Rng.below(_, tickets) returned drawn
    and tickets == result.hat.size
    and result.tap == result.hat[drawn]

  Plan { hat, lesson } = computer.plan(bout, side, study)
  Pick { tap: hat[rng.below(hat.size)], hat, lesson }
}

// Neither side is given the other's tap, or studies its earlier ones.
fn spar(bout: Bout, edit rng: Rng) -> Bout {
  require not bout.is_over()
  claim before pick_tap(seen, _, study) { seen == bout and study is none }
  claim pick_tap.calls.size == 2
  claim any pick_tap(_, side) returned first {
    side == :west
      and last pick_tap(_, :east) returned second
      and result == bout.after(Taps { west: first.tap, east: second.tap })
  }

  west = pick_tap(bout, :west, none, edit rng)
  east = pick_tap(bout, :east, none, edit rng)
  bout.after(Taps { west: west.tap, east: east.tap })
}

// Plays both sides of a bout, and returns its last position.
pub fn fight(west: Rival, east: Rival, edit rng: Rng) -> Bout uses nothing {
  claim never uses pick_tap except [spar]
  claim result.is_over() and result.exchanges == spar.calls.size
  claim result.stance(:west) == west.stance() and result.stance(:east) == east.stance()
  claim before spar(from) {
    (last spar returned latest and from == latest)
      or (spar never called and from == Bout(west.stance(), east.stance()))
  }

  claim last spar returned latest and result == latest

  var bout = Bout(west.stance(), east.stance())
  while not bout.is_over() {
    invariant (last spar returned latest and bout == latest)
      or (spar never called and bout == Bout(west.stance(), east.stance()))

    bout = spar(bout, edit rng)
  }

  bout
}
