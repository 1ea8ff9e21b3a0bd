// Paper Wrestlers on a Box: plays bouts and tournaments against the computer until the player
// quits.
import cli
import io
import random { Rng }
import ./bout { Bout, Verdict }
import ./bulletin
import ./computer
import ./hints { HintsUsed }
import ./picture
import ./prompts { Quit, ask_entry, ask_stance, pause_before }
import ./report
import ./rivals { Rival, pick_rival, pick_tap }
import ./schedule { Day, Pairing, last_day, pairings, player }
import ./stance { Stance }
import ./standings { Meeting }
import ./study { study_of }
import ./taps { Side, Tap, Taps }
import ./turn { take_turn }

// A tapping duel between two paper wrestlers.
data Options {
  side: Side = :west,  // your end of the box
  seed: Int?,          // make the computer's luck repeatable
}

Options is cli.Cli { side as "--side" }

// No other code can work out the computer's hat, make a draw or read what you type.
claim never uses computer.plan except [pick_tap]
claim never uses pick_tap except [play_exchange, rivals.fight]
claim never uses pick_rival except [play_next]
claim never uses Rng.below except [pick_rival, pick_tap]
claim never uses Rng.next except [pick_rival, pick_tap]
claim never uses Stdin except [ask_entry, ask_stance, prompts.ask_move, pause_before]
claim never uses ask_entry except [play_next]
claim never uses ask_stance except [play_tournament]
claim never uses pause_before except [play_tournament]
claim never uses prompts.ask_move except [take_turn]
claim never uses take_turn except [play_exchange]

// Nor can it start a bout, give a hint, or award the title.
claim never uses play_bout except [play_single_bout, play_meeting]
claim never uses rivals.fight except [play_meeting]
claim never uses hints.coach except [take_turn]
claim never uses report.hint except [take_turn]
claim never uses bulletin.title except [play_tournament]

fn print_lines(lines: [Text]) {
  claim Console.print.calls.map(call => call.args.t) == lines

  for line in lines { Console.print(line) }
}

fn show(bout: Bout, you: Side) {
  Console.print("")
  print_lines(picture.draw(bout.ring, you))
  print_lines(report.state(bout.ring, you))
  Console.print("")
}

fn start_bout(you: Side, yours: Stance, rival: Rival) -> Bout {
  claim result.stance(you) == yours and result.stance(you.other()) == rival.stance()
  claim result.exchanges == 0 and not result.is_over()

  Console.print("You (@) take the {you.name} side, against {rival.title} (O).")
  Console.print("You cut {report.body(yours)}")
  Console.print("It cut  {report.body(rival.stance())}")
  match you {
    :west => Bout(yours, rival.stance())
    :east => Bout(rival.stance(), yours)
  }
}

// The taps that you've typed during the call that a claim is about, oldest first.
spec fn typed_taps() -> [Tap] { take_turn.calls.filter_map(call => call.result) }

// `played` is your taps so far, which the computer studies if this is a day of a tournament.
fn play_exchange(
  bout: Bout,
  you: Side,
  day: Day?,
  edit played: List<Tap>,
  edit hints_used: HintsUsed,
  edit rng: Rng,
) -> Bout {
  require not bout.is_over()

  // The computer picks for its own side before any input is read, and that's the tap it plays.
  claim never uses Stdin except [take_turn]
  claim before pick_tap(seen, side) { take_turn never called and seen == bout and side != you }
  claim if succeeds {
    last pick_tap returned picked
      and last take_turn returned typed
      and result == bout.after(Taps.of(you, typed, picked.tap))
  }

  claim if succeeds { result.exchanges == bout.exchanges + 1 }

  // It studies only the taps that you had played before this exchange, and this one joins them.
  claim before pick_tap(_, _, study) { study == study_of(old played, day) }
  claim if succeeds { played == old played + typed_taps() }

  // Neither of you gets a second choice, so you can't change your tap once you've seen its.
  claim pick_tap.calls.size <= 1 and take_turn.calls.size <= 1

  // Nothing is printed until you've tapped but the question, which is never given the pick.
  claim never uses Log
  claim never uses Stdout except [take_turn, print_lines]
  claim before take_turn(shown) { shown == bout }
  claim before print_lines(_) { take_turn returned _ }

  // A hint is for your side, and goes by the whole hat, whichever ticket was drawn from it.
  claim before take_turn(_, side, hat, used) {
    side == you
      and hat == computer.plan(bout, you.other(), study_of(old played, day)).hat
      and last pick_tap returned picked
      and hat == picked.hat
      and used == old hints_used
  }

  claim hints_used == old hints_used + if hints.coach returned :given(_) { 1 } else { 0 }

  // Then you're shown the two taps that are played, and the hat that the computer's came from.
  claim before print_lines(lines) {
    last pick_tap returned picked
      and last take_turn returned typed
      and lines == report.showdown(typed, picked)
  }

  claim if succeeds { print_lines.calls.size == 1 }

  pick = pick_tap(bout, you.other(), study_of(played, day), edit rng)
  yours = take_turn(bout, you, pick.hat, edit hints_used)
  played.push(yours)
  print_lines(report.showdown(yours, pick))
  bout.after(Taps.of(you, yours, pick.tap))
}

// Whether this is the bout as the last exchange left it, or as it started if there's been none.
spec fn is_current(bout: Bout) -> Bool {
  (last play_exchange returned latest and bout == latest)
    or (play_exchange never called and last start_bout returned first and bout == first)
}

// Whether this many hints were used as the last exchange ended, or it's 0 if there's been none.
spec fn is_hint_count(used: Int) -> Bool {
  (last play_exchange(_, _, _, _, latest) returned _ and used == latest)
    or (play_exchange never called and used == 0)
}

fn play_bout(
  you: Side,
  yours: Stance,
  rival: Rival,
  day: Day?,
  edit played: List<Tap>,
  edit rng: Rng,
) -> Verdict {
  // You keep your side, and each exchange carries on from the position that you were just shown.
  claim before start_bout(side, cut, opponent) {
    side == you and cut == yours and opponent == rival and start_bout never called
  }

  claim before show(shown, side) { side == you and is_current(shown) }
  claim before play_exchange(from, side) {
    side == you and is_current(from) and last show(from) returned _
  }

  // Every bout ends, with the verdict on the last position that you were shown.
  claim play_exchange.calls.size <= 15
  claim before play_exchange(from) { not from.is_over() }
  claim if succeeds {
    last show(shown) returned _ and is_current(shown) and shown.verdict() == result
  }

  // The last line of a bout is that position's ending, told from your side.
  claim if succeeds {
    last show(shown) returned _
      and last Console.print(line) returned _
      and line == report.ending(shown, result, you)
  }

  // Your rival is given just the taps that you've played, in order.
  claim before play_exchange(_, _, today, taps) {
    today == day and taps == old played + typed_taps()
  }

  claim if succeeds { played == old played + typed_taps() }

  // No hints are used at the start, and each exchange carries on from the last one's count.
  claim before play_exchange(_, _, _, _, used) { is_hint_count(used) }

  var bout = start_bout(you, yours, rival), hints_used: HintsUsed = 0
  loop {
    invariant is_current(bout) and play_exchange.calls.size == bout.exchanges

    show(bout, you)
    if bout.verdict() is some(verdict) {
      Console.print(report.ending(bout, verdict, you))
      return verdict
    }

    bout = play_exchange(bout, you, day, edit played, edit hints_used, edit rng)
  }
}

fn play_meeting(
  pairing: Pairing,
  you: Side,
  yours: Stance,
  day: Day,
  edit played: List<Tap>,
  edit rng: Rng,
) -> Meeting {
  // One bout is fought, between these two, and its verdict is the result.
  claim before play_bout(side, cut, rival, today, taps) {
    pairing.lower == player
      and (side, cut, rival) == (you, yours, schedule.rival(pairing.higher))
      and today == day
      and taps == old played
  }

  claim before rivals.fight(west, east) {
    west == schedule.rival(pairing.lower) and east == schedule.rival(pairing.higher)
  }

  claim play_bout.calls.size + rivals.fight.calls.size <= 1
  claim if succeeds {
    (last play_bout returned yours_ended and result == Meeting(pairing, yours_ended, you))
      or (last rivals.fight returned ended
        and ended.verdict() is some(theirs_ended)
        and result == Meeting(pairing, theirs_ended, :west))
  }

  claim if succeeds {
    result.pairing == pairing and played == old played + typed_taps()
  }

  opponent = schedule.rival(pairing.higher)
  if pairing.lower == player {
    verdict = play_bout(you, yours, opponent, day, edit played, edit rng)
    return Meeting(pairing, verdict, side_of_lower: you)
  }

  // Your side has no bearing on the rivals' sides, so swapping it can't change their results.
  bout = rivals.fight(schedule.rival(pairing.lower), opponent, edit rng)
  verdict = bout.verdict() else panic("the bout isn't over")
  meeting = Meeting(pairing, verdict, side_of_lower: :west)
  Console.print(bulletin.news(meeting, bout))
  meeting
}

// The results of the bouts that have been fought during the call that a claim is about.
spec fn fought() -> [Meeting] { play_meeting.calls.filter_map(call => call.result) }

spec fn times_met(meetings: [Meeting], pairing: Pairing) -> Int {
  meetings.count(meeting => meeting.pairing == pairing)
}

fn play_day(
  you: Side,
  yours: Stance,
  day: Day,
  edit played: List<Tap>,
  edit meetings: List<Meeting>,
  edit rng: Rng,
) {
  claim before play_meeting(_, side, cut, today, taps) {
    (side, cut, today) == (you, yours, day) and taps == old played + typed_taps()
  }

  claim if succeeds { played == old played + typed_taps() }

  // Each of the day's bouts is fought once, and the table counts just the bouts fought.
  claim before bulletin.league_table(counted) { counted == old meetings + fought() }
  claim if succeeds {
    meetings == old meetings + fought() and last bulletin.league_table(meetings) returned _
  }

  claim if succeeds {
    every pairing: Pairing {
      times_met(meetings, pairing)
        == times_met(old meetings, pairing) + if pairing.is_on(day) { 1 } else { 0 }
    }
  }

  print_lines(["", bulletin.heading(day)])
  bouts = pairings(day)
  for at, pairing in bouts {
    invariant played == old played + typed_taps() and meetings == old meetings + fought()
    invariant every one: Pairing {
      times_met(meetings, one)
        == times_met(old meetings, one) + bouts[..at].count(each => each == one)
    }

    meetings.push(play_meeting(pairing, you, yours, day, edit played, edit rng))
  }

  print_lines([""] + bulletin.league_table(meetings) + [""])
}

fn play_tournament(you: Side, edit rng: Rng) {
  // You cut once. Each day starts from just the taps and the bouts of this tournament.
  claim ask_stance.calls.size <= 1
  claim before play_day(side, cut, day, taps, counted) {
    last ask_stance returned typed
      and (side, cut, day) == (you, typed, play_day.calls.size + 1)
      and taps == typed_taps()
      and counted == fought()
  }

  // Nobody is crowned until every two wrestlers have met exactly once.
  claim before bulletin.title(crowned) {
    last standings.champions(counted) returned best
      and crowned == best
      and counted == fought()
      and every pairing: Pairing { times_met(counted, pairing) == 1 }
  }

  claim if succeeds {
    last bulletin.title returned title and last Console.print(line) returned _ and line == title
  }

  Console.print("A tournament begins. You'll keep one wrestler for all {last_day} days.")
  yours = ask_stance()
  var played = List<Tap>(), meetings = List<Meeting>()

  // With `..=`, the invariants wouldn't be known to hold after the last day.
  for day in 1..last_day + 1 {
    invariant played == typed_taps() and meetings == fought() and play_day.calls.size == day - 1
    invariant every pairing: Pairing {
      times_met(meetings, pairing)
        == if any earlier in 1..day { pairing.is_on(earlier) } { 1 } else { 0 }
    }

    if day > 1 { pause_before(day) }
    play_day(you, yours, day, edit played, edit meetings, edit rng)
  }

  Console.print(bulletin.title(standings.champions(meetings)))
}

fn play_single_bout(you: Side, yours: Stance, rival: Rival, edit rng: Rng) -> Verdict {
  claim before play_bout(side, cut, opponent, day) {
    (side, cut, opponent) == (you, yours, rival) and day is none and play_bout never called
  }

  var played = List<Tap>()
  play_bout(you, yours, rival, none, edit played, edit rng)
}

// Plays a single bout and returns its verdict, or plays a tournament and returns none.
fn play_next(you: Side, edit rng: Rng) -> Verdict? {
  // Neither of you gets a second choice.
  claim before pick_rival(_) { ask_entry never called }
  claim pick_rival.calls.size <= 1 and ask_entry.calls.size <= 1

  // You fight with the wrestler that you cut, and the computer with the one that it drew.
  claim before play_single_bout(side, cut, opponent) {
    last ask_entry returned typed
      and last pick_rival returned drawn
      and (side, typed, opponent) == (you, :single_bout(cut), drawn)
  }

  // The rival is drawn before you answer, so he goes unused if you ask for a tournament.
  rival = pick_rival(edit rng)
  match ask_entry() {
    :single_bout(yours) => play_single_bout(you, yours, rival, edit rng)
    :tournament => {
      play_tournament(you, edit rng)
      none
    }
  }
}

// Whether what was read is the word quit, in any case, or the end of the input.
spec fn means_quit(input: List<u8>?) -> Bool {
  line = input else return true
  line.utf8_lossy().trim().lower_ascii() == "quit"
}

fn play(you: Side, edit rng: Rng) {
  // Nothing else that you type, at any question, is taken for quitting.
  claim (fails Quit) == (last io.read_stdin_line returned line and means_quit(line))

  Console.print("PAPER WRESTLERS ON A BOX")
  prompts.print_help()
  var verdicts = List<Verdict>()
  loop {
    Console.print("")
    if play_next(you, edit rng) is some(verdict) {
      verdicts.push(verdict)
      Console.print(report.score(verdicts, you))
    }
  }
}

fn main() -> u8 {
  options = cli.read<Options>("wrestlers") catch e { return cli.report(e) }
  var rng = random.new(options.seed else Random.below(Int.max_value()))
  play(options.side, edit rng) catch e {
    match e {
      Quit(_) => Console.print("Goodbye.")
      io.Error(reason) => return io.report(1, "wrestlers: {reason}")
    }
  }

  0
}
