import cli
import ./helper

// A game about Linux file locks, whose puzzles are acted out by real processes.
type Command =
  | helper  // be one process in a scene (the tutor starts these itself)

Command is cli.Cli

fn main() -> u8 {
  command = cli.read<Command>("whoholds") catch e { return cli.report(e) }
  match command {
    :helper => helper.serve()
  }

  0
}
