// Who is in a tournament, and who meets whom on each day.
import ./rivals { Rival }

pub const last_day = 7

pub type Day = Int where 1 <= it <= last_day

// A wrestler is known by his number. The player is 1, and the rivals follow in their table's order.
pub type Wrestler = Int where 1 <= it <= 7

pub const player: Wrestler = 1
pub const wrestlers: List<Wrestler> = [1, 2, 3, 4, 5, 6, 7]

pub fn rival(wrestler: Wrestler) -> Rival {
  require wrestler != player

  Rival.all[wrestler - 2]
}

pub data Pairing { lower: Wrestler, higher: Wrestler } where lower < higher

pub fn Pairing.has(self, wrestler: Wrestler) -> Bool { wrestler == @lower or wrestler == @higher }

pub spec fn Pairing.is_on(self, day: Int) -> Bool {
  @lower + @higher == day + 1 or @lower + @higher == day + 8
}

// The one whose number adds up with his to day + 1 or day + 8. That's himself on his day of rest.
fn partner(wrestler: Wrestler, day: Day) -> Wrestler {
  if wrestler <= day { day + 1 - wrestler } else { day + 8 - wrestler }
}

// The day's bouts, in order of their lower numbers.
pub fn pairings(day: Day) -> List<Pairing> {
  claim every pairing: Pairing {
    result.count(each => each == pairing) == if pairing.is_on(day) { 1 } else { 0 }
  }

  claim every at in 1..result.size { result[at - 1].lower < result[at].lower }

  var found = List<Pairing>()
  for lower in wrestlers {
    higher = partner(lower, day)
    if lower < higher { found.push(Pairing { lower, higher }) }
  }

  found
}

pub fn resting(day: Day) -> Wrestler {
  claim never panics
  claim every pairing: Pairing { not (pairing.is_on(day) and pairing.has(result)) }

  wrestlers.first_where(wrestler => partner(wrestler, day) == wrestler) else panic("nobody rests")
}
