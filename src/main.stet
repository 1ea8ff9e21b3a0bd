// Paper Wrestlers on a Box: plays bouts and tournaments against the computer until the player
// quits.
import cli
import io
import random { Rng }
import ./bout { Verdict }
import ./bulletin
import ./computer
import ./duel { Duel }
import ./hints
import ./prompts { Quit, ask_entry, ask_stance, pause_before }
import ./report
import ./rivals { Rival, pick_rival, pick_tap }
import ./stance { Stance }
import ./taps { Side }
import ./tournament { play_tournament }
import ./turn { take_turn }

// A tapping duel between two paper wrestlers.
data Options {
  side: Side = :west,  // your end of the box
  seed: Int?,          // make the computer's luck repeatable
}

Options is cli.Cli { side as "--side" }

// No other code can work out the computer's hat, make a draw or read what you type.
claim never uses computer.plan except [pick_tap]
claim never uses pick_tap except [Duel.play_exchange, rivals.fight]
claim never uses pick_rival except [play_next]
claim never uses Rng.below except [pick_rival, pick_tap]
claim never uses Rng.next except [pick_rival, pick_tap]
claim never uses Stdin except [ask_entry, ask_stance, prompts.ask_move, pause_before]
claim never uses ask_entry except [play_next]
claim never uses ask_stance except [play_tournament]
claim never uses pause_before except [play_tournament]
claim never uses prompts.ask_move except [take_turn]
claim never uses take_turn except [Duel.play_exchange]

// Nor can it start a bout, give a hint, or award the title.
claim never uses Duel.play except [play_single_bout, tournament.Tournament.play_meeting]
claim never uses rivals.fight except [tournament.Tournament.play_meeting]
claim never uses hints.coach except [take_turn]
claim never uses report.hint except [take_turn]
claim never uses bulletin.title except [play_tournament]

fn play_single_bout(you: Side, yours: Stance, rival: Rival, edit rng: Rng) -> Verdict {
  claim before Duel.play(duel) {
    duel == Duel(you, yours, rival) and duel.memory is none and Duel.play never called
  }

  Duel(you, yours, rival).play(edit rng)
}

// Plays what you ask for at the cut question. `verdicts` are those of the single bouts so far.
fn play_next(you: Side, edit verdicts: List<Verdict>, edit rng: Rng) {
  // Neither of you gets a second choice.
  claim before pick_rival(_) { ask_entry never called }
  claim pick_rival.calls.size <= 1 and ask_entry.calls.size <= 1

  // You fight with the wrestler that you cut, and the computer with the one that it drew.
  claim before play_single_bout(side, cut, opponent) {
    last ask_entry returned typed
      and last pick_rival returned drawn
      and (side, typed, opponent) == (you, :single_bout(cut), drawn)
  }

  // The rival is drawn before you answer, so he goes unused if you ask for a tournament.
  rival = pick_rival(edit rng)
  match ask_entry() {
    :single_bout(yours) => {
      verdicts.push(play_single_bout(you, yours, rival, edit rng))
      Console.print(report.score(verdicts, you))
    }
    :tournament => play_tournament(you, edit rng)
  }
}

// Whether what was read is the word quit, in any case, or the end of the input.
spec fn means_quit(input: List<u8>?) -> Bool {
  line = input else return true
  line.utf8_lossy().trim().lower_ascii() == "quit"
}

fn play(you: Side, edit rng: Rng) {
  // Nothing else that you type, at any question, is taken for quitting.
  claim (fails Quit) == (last io.read_stdin_line returned line and means_quit(line))

  Console.print("PAPER WRESTLERS ON A BOX")
  prompts.print_help()
  var verdicts = List<Verdict>()
  loop {
    Console.print("")
    play_next(you, edit verdicts, edit rng)
  }
}

fn main() -> u8 {
  options = cli.read<Options>("wrestlers") catch e { return cli.report(e) }
  var rng = random.new(options.seed else Random.below(Int.max_value()))
  play(options.side, edit rng) catch e {
    match e {
      Quit(_) => Console.print("Goodbye.")
      io.Error(reason) => return io.report(1, "wrestlers: {reason}")
    }
  }

  0
}
