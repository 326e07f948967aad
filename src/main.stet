import cli
import io
import ./game { Game }
import ./session

// Meeting Under the Mountain: drive a railway tunnel from both ends, and make the halves meet.
data Options {
  mountain: u32?,  // play mountain N, and not a random one
}

Options is cli.Cli { mountain as "-m --mountain N" }

fn main() -> u8 {
  options = cli.read<Options>("tunnel") catch e { return cli.report(e) }
  seed = options.mountain else u32(Random.below(100_000))
  play(seed) catch e { return io.report(1, "tunnel: {e}") }
  0
}

fn play(seed: u32) {
  // The opening and every reply are printed.
  claim after session.opening(_, _) returned lines { print(lines) called }
  claim after session.answer(_, _) returned reply { print(reply.lines) called }

  var game = Game(seed), input = io.stdin()
  print(session.opening(game, seed))
  while input.read_line() is some(line) {
    reply = session.answer(edit game, line.utf8_lossy())
    print(reply.lines)
    if reply.is_last { return }
  }
}

fn print(lines: [Text]) {
  claim io.printed() == lines.flat_map(line => "{line}\n".bytes)

  for line in lines { Console.print(line) }
}
