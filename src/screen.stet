// Prints whole lines.
pub fn print_lines(lines: [Text]) {
  claim Console.print.calls.map(call => call.args.t) == lines

  for line in lines { Console.print(line) }
}
