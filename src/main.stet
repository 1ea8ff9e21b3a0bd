// Paper Wrestlers on a Box: plays bouts and tournaments against the computer until the player
// quits.
import cli
import io
import random { Rng }
import ./bout { Verdict }
import ./bulletin
import ./computer
import ./duel { Duel, typed_taps }
import ./hints
import ./prompts { Quit, ask_entry, ask_stance, pause_before }
import ./report
import ./rivals { Rival, pick_rival, pick_tap }
import ./schedule { Day, Pairing, last_day, pairings, player }
import ./screen { print_lines }
import ./stance { Stance }
import ./standings { Meeting }
import ./study { Memory }
import ./taps { Side }
import ./turn { take_turn }

// A tapping duel between two paper wrestlers.
data Options {
  side: Side = :west,  // your end of the box
  seed: Int?,          // make the computer's luck repeatable
}

Options is cli.Cli { side as "--side" }

// No other code can work out the computer's hat, make a draw or read what you type.
claim never uses computer.plan except [pick_tap]
claim never uses pick_tap except [Duel.play_exchange, rivals.fight]
claim never uses pick_rival except [play_next]
claim never uses Rng.below except [pick_rival, pick_tap]
claim never uses Rng.next except [pick_rival, pick_tap]
claim never uses Stdin except [ask_entry, ask_stance, prompts.ask_move, pause_before]
claim never uses ask_entry except [play_next]
claim never uses ask_stance except [play_tournament]
claim never uses pause_before except [play_tournament]
claim never uses prompts.ask_move except [take_turn]
claim never uses take_turn except [Duel.play_exchange]

// Nor can it start a bout, give a hint, or award the title.
claim never uses Duel.play except [play_single_bout, play_meeting]
claim never uses rivals.fight except [play_meeting]
claim never uses hints.coach except [take_turn]
claim never uses report.hint except [take_turn]
claim never uses bulletin.title except [play_tournament]

fn play_meeting(
  pairing: Pairing,
  you: Side,
  yours: Stance,
  edit memory: Memory,
  edit rng: Rng,
) -> Meeting {
  // One bout is fought, between these two, and its verdict is the result.
  claim before Duel.play(duel) {
    pairing.lower == player and duel == Duel(you, yours, schedule.rival(pairing.higher), old memory)
  }

  claim before rivals.fight(west, east) {
    west == schedule.rival(pairing.lower) and east == schedule.rival(pairing.higher)
  }

  claim Duel.play.calls.size + rivals.fight.calls.size <= 1
  claim if succeeds {
    (last Duel.play returned yours_ended and result == Meeting(pairing, yours_ended, you))
      or (last rivals.fight returned ended
        and ended.verdict() is some(theirs_ended)
        and result == Meeting(pairing, theirs_ended, :west))
  }

  claim if succeeds { result.pairing == pairing }
  claim if succeeds {
    memory.day == old memory.day and memory.played == old memory.played + typed_taps()
  }

  opponent = schedule.rival(pairing.higher)
  if pairing.lower == player {
    var duel = Duel(you, yours, opponent, memory)
    verdict = duel.play(edit rng)
    memory = duel.memory else panic("the bout lost the tournament's memory")
    return Meeting(pairing, verdict, side_of_lower: you)
  }

  // Your side has no bearing on the rivals' sides, so swapping it can't change their results.
  bout = rivals.fight(schedule.rival(pairing.lower), opponent, edit rng)
  verdict = bout.verdict() else panic("the bout isn't over")
  meeting = Meeting(pairing, verdict, side_of_lower: :west)
  Console.print(bulletin.news(meeting, bout))
  meeting
}

// The results of the bouts that have been fought during the call that a claim is about.
spec fn fought() -> [Meeting] { play_meeting.calls.filter_map(call => call.result) }

spec fn times_met(meetings: [Meeting], pairing: Pairing) -> Int {
  meetings.count(meeting => meeting.pairing == pairing)
}

fn play_day(
  you: Side,
  yours: Stance,
  day: Day,
  edit memory: Memory,
  edit meetings: List<Meeting>,
  edit rng: Rng,
) {
  claim before play_meeting(_, side, cut, known) {
    (side, cut, known.day) == (you, yours, day) and known.played == old memory.played + typed_taps()
  }

  claim if succeeds { memory.played == old memory.played + typed_taps() }

  // Each of the day's bouts is fought once, and the table counts just the bouts fought.
  claim before bulletin.league_table(counted) { counted == old meetings + fought() }
  claim if succeeds {
    meetings == old meetings + fought() and last bulletin.league_table(meetings) returned _
  }

  claim if succeeds {
    every pairing: Pairing {
      times_met(meetings, pairing)
        == times_met(old meetings, pairing) + if pairing.is_on(day) { 1 } else { 0 }
    }
  }

  print_lines(["", bulletin.heading(day)])
  memory.day = day
  bouts = pairings(day)
  for at, pairing in bouts {
    invariant memory.played == old memory.played + typed_taps()
      and meetings == old meetings + fought()
    invariant every one: Pairing {
      times_met(meetings, one)
        == times_met(old meetings, one) + bouts[..at].count(each => each == one)
    }

    meetings.push(play_meeting(pairing, you, yours, edit memory, edit rng))
  }

  print_lines([""] + bulletin.league_table(meetings) + [""])
}

fn play_tournament(you: Side, edit rng: Rng) {
  // You cut once. Each day starts from just the taps and the bouts of this tournament.
  claim ask_stance.calls.size <= 1
  claim before play_day(side, cut, day, known, counted) {
    last ask_stance returned typed
      and (side, cut, day) == (you, typed, play_day.calls.size + 1)
      and known.played == typed_taps()
      and counted == fought()
  }

  // Nobody is crowned until every two wrestlers have met exactly once.
  claim before bulletin.title(crowned) {
    last standings.champions(counted) returned best
      and crowned == best
      and counted == fought()
      and every pairing: Pairing { times_met(counted, pairing) == 1 }
  }

  claim if succeeds {
    last bulletin.title returned title and last Console.print(line) returned _ and line == title
  }

  Console.print("A tournament begins. You'll keep one wrestler for all {last_day} days.")
  yours = ask_stance()
  var memory = Memory { day: 1, played: [] }, meetings = List<Meeting>()

  // With `..=`, the invariants wouldn't be known to hold after the last day.
  for day in 1..last_day + 1 {
    invariant memory.played == typed_taps()
      and meetings == fought()
      and play_day.calls.size == day - 1
    invariant every pairing: Pairing {
      times_met(meetings, pairing)
        == if any earlier in 1..day { pairing.is_on(earlier) } { 1 } else { 0 }
    }

    if day > 1 { pause_before(day) }
    play_day(you, yours, day, edit memory, edit meetings, edit rng)
  }

  Console.print(bulletin.title(standings.champions(meetings)))
}

fn play_single_bout(you: Side, yours: Stance, rival: Rival, edit rng: Rng) -> Verdict {
  claim before Duel.play(duel) {
    duel == Duel(you, yours, rival) and duel.memory is none and Duel.play never called
  }

  Duel(you, yours, rival).play(edit rng)
}

// Plays a single bout and returns its verdict, or plays a tournament and returns none.
fn play_next(you: Side, edit rng: Rng) -> Verdict? {
  // Neither of you gets a second choice.
  claim before pick_rival(_) { ask_entry never called }
  claim pick_rival.calls.size <= 1 and ask_entry.calls.size <= 1

  // You fight with the wrestler that you cut, and the computer with the one that it drew.
  claim before play_single_bout(side, cut, opponent) {
    last ask_entry returned typed
      and last pick_rival returned drawn
      and (side, typed, opponent) == (you, :single_bout(cut), drawn)
  }

  // The rival is drawn before you answer, so he goes unused if you ask for a tournament.
  rival = pick_rival(edit rng)
  match ask_entry() {
    :single_bout(yours) => play_single_bout(you, yours, rival, edit rng)
    :tournament => {
      play_tournament(you, edit rng)
      none
    }
  }
}

// Whether what was read is the word quit, in any case, or the end of the input.
spec fn means_quit(input: List<u8>?) -> Bool {
  line = input else return true
  line.utf8_lossy().trim().lower_ascii() == "quit"
}

fn play(you: Side, edit rng: Rng) {
  // Nothing else that you type, at any question, is taken for quitting.
  claim (fails Quit) == (last io.read_stdin_line returned line and means_quit(line))

  Console.print("PAPER WRESTLERS ON A BOX")
  prompts.print_help()
  var verdicts = List<Verdict>()
  loop {
    Console.print("")
    if play_next(you, edit rng) is some(verdict) {
      verdicts.push(verdict)
      Console.print(report.score(verdicts, you))
    }
  }
}

fn main() -> u8 {
  options = cli.read<Options>("wrestlers") catch e { return cli.report(e) }
  var rng = random.new(options.seed else Random.below(Int.max_value()))
  play(options.side, edit rng) catch e {
    match e {
      Quit(_) => Console.print("Goodbye.")
      io.Error(reason) => return io.report(1, "wrestlers: {reason}")
    }
  }

  0
}
