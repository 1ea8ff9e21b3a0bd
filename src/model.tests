// A plain model of a session, which says what to type and every line that should be printed after
// the help. It shares the physics, the hat and the wording of reports, but none of the game's
// steps. It keeps and words the score by itself.
import random { Rng }
import ./bout { Bout, Verdict }
import ./bulletin
import ./computer
import ./helpers { plain_suggested_tap, tap }
import ./picture
import ./report
import ./rivals { Rival }
import ./schedule { Pairing }
import ./stance { Stance, cut }
import ./standings { Meeting }
import ./study { Study, favored_tap }
import ./taps { Side, Tap, Taps }
import ./transcripts { after_help, cut_prompt, gives_away, tap_prompt, transcript }

pub type Session {
  seed: Int,
  you: Side,
  asks: List<Int>,  // how often you type hint in each exchange, over and over
  rng: Rng,
  typed: List<Text> = [],
  lines: List<Text> = [],
  wins: Int = 0,
  losses: Int = 0,
  day: Int? = none,        // in a tournament
  latest: List<Tap> = [],  // up to five of your taps in this tournament
}

pub fn Session.new(seed: Int, you: Side, take asks: List<Int> = [0]) -> Session {
  Session { seed, you, asks, rng: random.new(seed) }
}

fn Session.show(edit self, bout: Bout) {
  @lines += [""] + picture.draw(bout.ring, @you) + report.state(bout.ring, @you) + [""]
}

fn Session.ask_for_cut(edit self) { @lines += ["", cut_prompt] }

// What a hint should add about `own`, going by the odds that are printed after the tap.
fn warning(bout: Bout, you: Side, own: Tap, odds: Str) -> Text {
  var tenths = 0
  for entry in odds.trim_suffix(".").split_text(", ") {
    (label, some(percent)) = entry.trim_suffix("%").cut(' ') else panic("no percentage")
    (west, east) = if you == :west { (own, tap(label)) } else { (tap(label), own) }
    if bout.after(Taps { west, east }).verdict() is some(:won_by(winner)) and winner != you {
      tenths += percent.replace(".", "").to_int() else panic("not a number")
    }
  }

  if tenths == 0 { "" } else { " Risk of losing at once: {tenths / 10}.{tenths % 10}%." }
}

// Types `hint` as often as is wanted in this exchange, and returns whether one was used.
fn Session.ask_for_hints(edit self, bout: Bout, hat: [Tap], used: Int) -> Bool {
  times = @asks[bout.exchanges % @asks.size]
  if times == 0 { return false }

  odds = report.showdown(hat[0], rivals.Pick { tap: hat[0], hat })[1].replace("Its odds were ", "")
  [label, percent, ..] = odds.words().list() else panic("no odds")
  is_given = used < 3 and percent != "100.0%."
  line: Text = if is_given {
    best = plain_suggested_tap(bout, @you, hat)
    "Hint {used + 1} of 3: expect {label} ({percent.trim_suffix(",")}), and try {best.label()}."
      + warning(bout, @you, best, odds)
  } else if used == 3 {
    "No hints left in this bout."
  } else {
    gives_away
  }

  for _ in 0..times {
    @typed.push("hint")
    @lines += [line, tap_prompt(bout.exchanges + 1)]
  }

  is_given
}

// Plays a bout to its end, making the taps in turn, over and over.
fn Session.fight(edit self, yours: Stance, rival: Rival, script: [Tap]) -> Verdict {
  its = cut(rival.height, rival.feet, rival.arms) catch _ { panic("the rival doesn't fit") }
  @lines.push("You (@) take the {@you.name} side, against {rival.title} (O).")
  @lines += ["You cut {report.body(yours)}", "It cut  {report.body(its)}"]

  is_west = @you == :west
  var bout = if is_west { Bout(yours, its) } else { Bout(its, yours) }
  var hints_used = 0
  @show(bout)
  for exchange in 1..=15 {
    its_side: Side = if is_west { :east } else { :west }
    var lesson: computer.Lesson? = none
    if @day is some(day) and @latest.size == 5 {
      study = Study { taps: @latest, tickets: [50, 100, 150, 200, 250, 300][day - 2] }
      lesson = computer.Lesson { study, favored: favored_tap(bout, its_side, study) }
    }

    hat = computer.plan(bout, its_side, lesson?.study).hat
    drawn = hat[@rng.below(1000)]
    own = script[(exchange - 1) % script.size]
    @lines.push(tap_prompt(exchange))
    if @ask_for_hints(bout, hat, hints_used) { hints_used += 1 }
    @typed.push(own.label())
    @lines += report.showdown(own, rivals.Pick { tap: drawn, hat, lesson })
    @latest.push(own)
    if @latest.size > 5 { _ = @latest.remove(0) }

    (west, east) = if is_west { (own, drawn) } else { (drawn, own) }
    bout = bout.after(Taps { west, east })
    @show(bout)
    if bout.verdict() is some(verdict) {
      @lines.push(report.ending(bout, verdict, @you))
      return verdict
    }
  }

  panic("the bout didn't end")
}

// Plays a single bout with each cut, and returns the verdicts.
pub fn Session.single_bouts(edit self, cuts: [Stance], script: [Tap]) -> ignorable List<Verdict> {
  var verdicts = List<Verdict>()
  for yours in cuts {
    rival = Rival.all[@rng.below(6)]
    @ask_for_cut()
    @typed.push("{yours.height} {yours.feet} {yours.arms}")
    verdict = @fight(yours, rival, script)
    verdicts.push(verdict)
    if verdict is :won_by(winner) {
      if winner == @you { @wins += 1 } else { @losses += 1 }
    }

    @lines.push("Score: you {@wins}, computer {@losses}. Cut again for another bout, or type quit.")
  }

  verdicts
}

fn Session.meet(edit self, pairing: Pairing, yours: Stance, script: [Tap]) -> Meeting {
  higher = Rival.all[pairing.higher - 2]
  if pairing.lower == 1 { return Meeting(pairing, @fight(yours, higher, script), @you) }

  bout = rivals.fight(Rival.all[pairing.lower - 2], higher, edit @rng)
  meeting = Meeting(pairing, bout.verdict() else panic("the bout didn't end"), :west)
  @lines.push(bulletin.news(meeting, bout))
  meeting
}

pub fn Session.tournament(edit self, yours: Stance, script: [Tap]) {
  _ = @rng.below(6)
  @ask_for_cut()
  @lines += ["A tournament begins. You'll keep one wrestler for all 7 days.", cut_prompt]
  @typed += ["tournament", "{yours.height} {yours.feet} {yours.arms}"]

  @latest = []
  var meetings = List<Meeting>()
  for day in 1..=7 {
    @day = day
    @lines += ["", bulletin.heading(day)]
    for lower in 1..=7 {
      for higher in lower + 1..=7 {
        if lower + higher == day + 1 or lower + higher == day + 8 {
          meetings.push(@meet(Pairing { lower, higher }, yours, script))
        }
      }
    }

    @lines += [""] + bulletin.league_table(meetings) + [""]
    if day < 7 {
      @lines.push("Ready for day {day + 1}?")
      @typed.push("")
    }
  }

  @lines.push(bulletin.title(standings.champions(meetings)))
  @day = none
}

// Ends the session, and returns what the real program prints for it, having compared the two.
pub fn Session.compare(edit self) -> ignorable Text {
  @ask_for_cut()
  @lines.push("Goodbye.")
  output = transcript("--seed {@seed} --side {@you.name}", @typed.join("; "))
  expect after_help(output).lines().map(line => copy line) == @lines
  output
}
