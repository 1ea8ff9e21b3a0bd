// Plays one of your bouts against the computer, by itself or as part of a tournament.
import random { Rng }
import ./bout { Bout, Verdict }
import ./computer
import ./hints { HintsUsed }
import ./picture
import ./report
import ./rivals { Rival, pick_tap }
import ./screen { print_lines }
import ./stance { Stance }
import ./study { Memory, study_of }
import ./taps { Side, Tap, Taps }
import ./turn { take_turn }

pub type Duel {
  you: Side,
  rival: Rival,
  bout: Bout,
  hints_used: HintsUsed,
  pub readonly memory: Memory?,  // only in a tournament
}

pub fn Duel.new(you: Side, yours: Stance, rival: Rival, take memory: Memory? = none) -> Duel {
  claim result.you == you and result.rival == rival and result.memory == memory
  claim result.bout.stance(you) == yours and result.bout.stance(you.other()) == rival.stance()
  claim result.bout.exchanges == 0 and not result.bout.is_over() and result.hints_used == 0

  bout = match you {
    :west => Bout(yours, rival.stance())
    :east => Bout(rival.stance(), yours)
  }

  Duel { you, rival, bout, hints_used: 0, memory }
}

fn Duel.introduce(self) {
  Console.print("You (@) take the {@you.name} side, against {@rival.title} (O).")
  Console.print("You cut {report.body(@bout.ring.figure(@you).stance)}")
  Console.print("It cut  {report.body(@rival.stance())}")
}

fn Duel.show(self) {
  Console.print("")
  print_lines(picture.draw(@bout.ring, @you))
  print_lines(report.state(@bout.ring, @you))
  Console.print("")
}

// The taps that you've typed during the call that a claim is about, oldest first.
pub spec fn typed_taps() -> [Tap] { take_turn.calls.filter_map(call => call.result) }

// Whether `now` is `earlier` with just those taps added. Where there was no memory, there's none.
pub spec fn remembers_typed_taps(now: Memory?, earlier: Memory?) -> Bool {
  match earlier {
    some(had) => now is some(has) and has.day == had.day and has.played == had.played + typed_taps()
    none => now is none
  }
}

fn Duel.play_exchange(edit self, edit rng: Rng) {
  require not @bout.is_over()

  // The computer picks for its own side before any input is read, and that's the tap it plays.
  claim never uses Stdin except [take_turn]
  claim before pick_tap(seen, side) {
    take_turn never called and seen == old @bout and side != old @you
  }

  claim if succeeds {
    last pick_tap returned picked
      and last take_turn returned typed
      and @bout == (old @bout).after(Taps.of(@you, typed, picked.tap))
  }

  claim if succeeds { @bout.exchanges == old @bout.exchanges + 1 }
  claim @you == old @you

  // It studies only the taps that you had played before this exchange, and this one joins them.
  claim before pick_tap(_, _, study) { study == study_of(old @memory) }
  claim if succeeds { remembers_typed_taps(@memory, old @memory) }

  // Neither of you gets a second choice, so you can't change your tap once you've seen its.
  claim pick_tap.calls.size <= 1 and take_turn.calls.size <= 1

  // Nothing is printed until you've tapped but your turn, which is never given the pick.
  claim never uses Log
  claim never uses Stdout except [take_turn, print_lines]
  claim before take_turn(shown) { shown == old @bout }
  claim before print_lines(_) { take_turn returned _ }

  // A hint is for your side, and goes by the whole hat, whichever ticket was drawn from it.
  claim before take_turn(_, side, hat, used) {
    side == old @you
      and hat == computer.plan(old @bout, side.other(), study_of(old @memory)).hat
      and last pick_tap returned picked
      and hat == picked.hat
      and used == old @hints_used
  }

  claim @hints_used == old @hints_used + if hints.coach returned :given(_) { 1 } else { 0 }

  // Then you're shown the two taps that are played, and the hat that the computer's came from.
  claim before print_lines(lines) {
    last pick_tap returned picked
      and last take_turn returned typed
      and lines == report.showdown(typed, picked)
  }

  claim if succeeds { print_lines.calls.size == 1 }

  pick = pick_tap(@bout, @you.other(), study_of(@memory), edit rng)
  yours = take_turn(@bout, @you, pick.hat, edit @hints_used)
  if edit @memory is some(memory) { memory.played.push(yours) }
  print_lines(report.showdown(yours, pick))
  @bout = @bout.after(Taps.of(@you, yours, pick.tap))
}

// Whether this is the duel as the last exchange left it, or is `first` if there's been none.
spec fn is_current(duel: Duel, first: Duel) -> Bool {
  (last Duel.play_exchange(latest) returned _ and duel == latest)
    or (Duel.play_exchange never called and duel == first)
}

pub fn Duel.play(edit self, edit rng: Rng) -> Verdict {
  // The wrestlers are introduced once, and you keep your side. Each exchange carries on from the
  // position that you were just shown, and from the last one's count of hints.
  claim before Duel.introduce(first) { first == old self and Duel.introduce never called }
  claim before Duel.show(shown) {
    Duel.introduce returned _ and shown.you == old @you and is_current(shown, old self)
  }

  claim before Duel.play_exchange(from) {
    from.you == old @you and is_current(from, old self) and last Duel.show(from) returned _
  }

  // Every bout ends, with the verdict on the last position that you were shown.
  claim Duel.play_exchange.calls.size <= 15
  claim before Duel.play_exchange(from) { not from.bout.is_over() }
  claim if succeeds {
    last Duel.show(shown) returned _
      and is_current(shown, old self)
      and shown.bout.verdict() == result
  }

  // The last line of a bout is that position's ending, told from your side.
  claim if succeeds {
    last Duel.show(shown) returned _
      and last Console.print(line) returned _
      and line == report.ending(shown.bout, result, old @you)
  }

  // In a tournament, your rival is given just the taps that you've played, in order.
  claim before Duel.play_exchange(from) { remembers_typed_taps(from.memory, old @memory) }
  claim if succeeds { remembers_typed_taps(@memory, old @memory) }

  @introduce()
  loop {
    invariant is_current(self, old self) and remembers_typed_taps(@memory, old @memory)
    invariant Duel.play_exchange.calls.size == @bout.exchanges - old @bout.exchanges

    @show()
    if @bout.verdict() is some(verdict) {
      Console.print(report.ending(@bout, verdict, @you))
      return verdict
    }

    @play_exchange(edit rng)
  }
}
