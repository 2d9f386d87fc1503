// Reads lines from the player and prints the game's replies, until they quit or the input ends.
// A year isn't saved, so a crash would lose all of it.
must not panic

import cli
import io
import terminal
import ./session { Session }

type Coloring = auto | always | off

// Run a market on a working railway. Type help in the game for its commands.
data Options {
  seed: Int?,               // play a particular year
  color: Coloring = :auto,  // auto uses color on a terminal, unless NO_COLOR is set
}

Options is cli.Cli { seed as "--seed N", color as "--color" }

fn wants_color(coloring: Coloring) -> Bool {
  match coloring {
    :auto => terminal.palette(:output) is not :plain | :no_color
    :always => true
    :off => false
  }
}

fn print_farewell(session: Session, has_color: Bool) {
  if session.farewell() is some(page) { Console.print(page.text(has_color)) }
}

fn main() -> u8 {
  options = cli.read<Options>("mangoes") catch e { return cli.report(e) }
  has_color = wants_color(options.color)
  var session = Session(options.seed else Random.below(1_000_000)), input = io.stdin()
  Console.print(session.welcome().text(has_color))
  while not session.has_quit {
    typed = input.read_line() catch e {
      print_farewell(session, has_color)
      return io.report(1, "mangoes: {e}")
    }

    line = typed else {
      print_farewell(session, has_color)
      break
    }

    Console.print(session.respond(line.utf8_lossy()).text(has_color))
  }

  0
}
