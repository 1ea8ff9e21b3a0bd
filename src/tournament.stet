// Plays a tournament: seven days of bouts, and then the title.
import random { Rng }
import ./bulletin
import ./duel { Duel, remembers_typed_taps, typed_taps }
import ./prompts { ask_stance, pause_before }
import ./rivals
import ./schedule { Day, Pairing, last_day, pairings, player }
import ./screen { print_lines }
import ./stance { Stance }
import ./standings { Meeting }
import ./study { Memory }
import ./taps { Side }

type Tournament {
  you: Side,
  yours: Stance,
  memory: Memory = Memory { day: 1, played: [] },
  meetings: List<Meeting> = [],  // the bouts that have been fought
}

fn Tournament.play_meeting(edit self, pairing: Pairing, edit rng: Rng) -> Meeting {
  // One bout is fought, between these two, and its verdict is the result.
  claim before Duel.play(duel) {
    pairing.lower == player
      and duel == Duel(old @you, old @yours, schedule.rival(pairing.higher), old @memory)
  }

  claim before rivals.fight(west, east) {
    west == schedule.rival(pairing.lower) and east == schedule.rival(pairing.higher)
  }

  claim Duel.play.calls.size + rivals.fight.calls.size <= 1
  claim if succeeds {
    (last Duel.play returned yours_ended and result == Meeting(pairing, yours_ended, @you))
      or (last rivals.fight returned ended
        and ended.verdict() is some(theirs_ended)
        and result == Meeting(pairing, theirs_ended, :west))
  }

  claim if succeeds {
    result.pairing == pairing and remembers_typed_taps(@memory, old @memory)
  }

  claim @you == old @you and @yours == old @yours and @meetings == old @meetings

  opponent = schedule.rival(pairing.higher)
  if pairing.lower == player {
    var duel = Duel(@you, @yours, opponent, @memory)
    verdict = duel.play(edit rng)
    @memory = duel.memory else panic("the bout lost the tournament's memory")
    return Meeting(pairing, verdict, side_of_lower: @you)
  }

  // Your side has no bearing on the rivals' sides, so swapping it can't change their results.
  bout = rivals.fight(schedule.rival(pairing.lower), opponent, edit rng)
  verdict = bout.verdict() else panic("the bout isn't over")
  meeting = Meeting(pairing, verdict, side_of_lower: :west)
  Console.print(bulletin.news(meeting, bout))
  meeting
}

// The results of the bouts that have been fought during the call that a claim is about.
spec fn fought() -> [Meeting] {
  Tournament.play_meeting.calls.filter_map(call => call.result)
}

spec fn times_met(meetings: [Meeting], pairing: Pairing) -> Int {
  meetings.count(meeting => meeting.pairing == pairing)
}

fn Tournament.play_day(edit self, day: Day, edit rng: Rng) {
  claim before Tournament.play_meeting(now) {
    (now.you, now.yours, now.memory.day) == (old @you, old @yours, day)
      and now.memory.played == old @memory.played + typed_taps()
  }

  claim if succeeds { @memory.played == old @memory.played + typed_taps() }

  // Each of the day's bouts is fought once, and the table counts just the bouts fought.
  claim before bulletin.league_table(counted) { counted == old @meetings + fought() }
  claim if succeeds {
    @meetings == old @meetings + fought() and last bulletin.league_table(@meetings) returned _
  }

  claim if succeeds {
    every pairing: Pairing {
      times_met(@meetings, pairing)
        == times_met(old @meetings, pairing) + if pairing.is_on(day) { 1 } else { 0 }
    }
  }

  print_lines(["", bulletin.heading(day)])
  @memory.day = day
  bouts = pairings(day)
  for at, pairing in bouts {
    invariant @memory.played == old @memory.played + typed_taps()
    invariant @meetings == old @meetings + fought()
    invariant every one: Pairing {
      times_met(@meetings, one)
        == times_met(old @meetings, one) + bouts[..at].count(each => each == one)
    }

    meeting = @play_meeting(pairing, edit rng)
    @meetings.push(meeting)
  }

  print_lines([""] + bulletin.league_table(@meetings) + [""])
}

pub fn play_tournament(you: Side, edit rng: Rng) {
  // You cut once. Each day starts from just the taps and the bouts of this tournament.
  claim ask_stance.calls.size <= 1
  claim before Tournament.play_day(now, day) {
    last ask_stance returned typed
      and (now.you, now.yours, day) == (you, typed, Tournament.play_day.calls.size + 1)
      and now.memory.played == typed_taps()
      and now.meetings == fought()
  }

  // Nobody is crowned until every two wrestlers have met exactly once.
  claim before bulletin.title(crowned) {
    last standings.champions(counted) returned best
      and crowned == best
      and counted == fought()
      and every pairing: Pairing { times_met(counted, pairing) == 1 }
  }

  claim if succeeds {
    last bulletin.title returned title and last Console.print(line) returned _ and line == title
  }

  Console.print("A tournament begins. You'll keep one wrestler for all {last_day} days.")
  var tournament = Tournament { you, yours: ask_stance() }

  // With `..=`, the invariants wouldn't be known to hold after the last day.
  for day in 1..last_day + 1 {
    invariant tournament.memory.played == typed_taps() and tournament.meetings == fought()
    invariant Tournament.play_day.calls.size == day - 1
    invariant every pairing: Pairing {
      times_met(tournament.meetings, pairing)
        == if any earlier in 1..day { pairing.is_on(earlier) } { 1 } else { 0 }
    }

    if day > 1 { pause_before(day) }
    tournament.play_day(day, edit rng)
  }

  Console.print(bulletin.title(standings.champions(tournament.meetings)))
}
