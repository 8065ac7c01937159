import cli
import io
import random
import ./helper
import ./improviser
import ./model
import ./stage { RealStage, Stage }

// A game about Linux file locks, whose puzzles are acted out by real processes.
type Command =
  | check(Check)  // compare the tutor's model with this machine, on random scenes
  | helper        // be one process in a scene (the tutor starts these itself)

data Check {
  scenes: Count = 100,  // how many scenes to act out
  seed: Int?,           // make up the same scenes again
}

type Count = Int where it >= 1, "has to be 1 or more"

Command is cli.Cli

// These are longer than any puzzle, so that they reach more states.
const checked_scene_length = 16

fn main() -> u8 {
  command = cli.read<Command>("whoholds") catch e { return cli.report(e) }
  match command {
    :check(options) => with Stage = RealStage {} { check(options) }
    :helper => {
      helper.serve()
      0
    }
  }
}

fn check(options: Check) -> u8 {
  seed = options.seed else Random.below(1_000_000)
  var rng = random.new(seed), agreed = 0
  for _ in 0..options.scenes {
    scene = improviser.improvise(edit rng, checked_scene_length)
    match Stage.perform(scene) {
      :performed(performance) => if performance.trace == model.predict(scene) { agreed += 1 }
      :failed(why) => return io.report(1, "whoholds: {why}")
      :timed_out | :canceled | :malformed => return io.report(1, "whoholds: interrupted")
    }
  }

  Console.print(
    "The model and the real processes agreed on {agreed} of {options.scenes} scenes (seed {seed})."
  )
  if agreed == options.scenes { 0 } else { 1 }
}
