import cli
import io
import random
import system
import ./belief { Belief }
import ./choice { Choice }
import ./game
import ./helper
import ./improviser
import ./model
import ./record { Mark }
import ./report { Classmate }
import ./stage { RealStage, Stage }
import ./troupe

// A game about Linux file locks, whose puzzles are acted out by real processes.
// With no command, it plays.
data Options {
  puzzles: Count = 10,   // how many puzzles to play
  seed: Int?,            // make up the same scenes as another run did
  record: cli.File?,     // go on from a student's record, and add this game's grades to it
  topics: cli.AnyText?,  // play only on these topics, such as unlink,exit
  command: Command?,
}

type Command =
  | report(file: Records)  // say what a student has learned, or with several records, a class
  | check(Check)           // compare the tutor's model with this machine, on random scenes
  | helper                 // be one process in a scene (the tutor starts these itself)

data Check {
  scenes: Count = 100,  // how many scenes to act out
}

type Count = Int where it >= 1, "has to be 1 or more"
type Records = List<cli.File> where it.size > 0, "needs a record"

Options is cli.Cli {
  record as "--record FILE", topics as "--topics NAMES", command as "COMMAND"
}

Check is cli.Cli

// These are longer than any puzzle, so that they reach more states.
const checked_scene_length = 16

// The tutor starts processes only through `with_troupe`, which also stops them. A helper forks
// too, but its children are in the tree that's stopped.
claim never uses programs except [troupe.with_troupe, helper.serve]

fn main() -> u8 {
  // No command starts, so no record is created, until the topics have been accepted.
  claim before run(_, chosen) { last chosen_topics returned picked and picked == chosen }

  options = cli.read<Options>("whoholds") catch e { return cli.report(e) }
  chosen = chosen_topics(options) catch e {
    return io.report(2, "whoholds: --topics: {system.unquoted_line("{e}")}")
  }

  with Stage = RealStage {} {
    run(options, chosen) catch e { io.report(1, "whoholds: {system.unquoted_line("{e}")}") }
  }
}

fn chosen_topics(options: Options) -> Choice {
  claim if options.topics is none { succeeds and result == Belief.all }
  claim if succeeds and options.topics is some(given) { result == choice.parse(given.text()) }

  list = options.topics else return Belief.all
  choice.parse(list.text())
}

fn run(options: Options, chosen: Choice) -> u8 {
  // Under no command does a scene follow one that failed, whose helpers might not have ended.
  claim before Stage.perform(_) {
    every Stage.perform(_) returned ending { ending is :performed(_) }
  }

  claim before game.play(_, _, _, among) { among == chosen }

  seed = options.seed else Random.below(1_000_000)
  match options.command {
    none => game.play(options.puzzles, seed, options.record?.path(), chosen)
    some(:report(files)) => print_report(files)
    some(:check(wanted)) => if not check(wanted.scenes, seed) { return 1 }
    some(:helper) => helper.serve()
  }

  0
}

// Prints nothing unless all of the records can be read.
fn print_report(files: [cli.File]) {
  claim never uses files except [files.read]

  text = match files {
    [only] => report.of_student(read_marks(only))
    else => report.of_class(files.map(file => Classmate.new(file.text(), read_marks(file))))
  }

  io.write_stdout(text)
}

fn read_marks(file: cli.File) -> List<Mark> { record.parse(file.text(), io.read(file.path())) }

// Returns whether the model and the real processes agreed at every step of every scene.
fn check(scene_count: Count, seed: Int) -> Bool {
  claim if succeeds {
    Stage.perform.calls.size == scene_count
      and result
        == every Stage.perform(scene) returned ending {
          ending is :performed(reported) and reported.trace == model.predict(scene)
        }
  }

  var rng = random.new(seed), agreed = 0
  for done in 0..scene_count {
    invariant (agreed == done)
      == every Stage.perform(acted) returned ending {
        ending is :performed(reported) and reported.trace == model.predict(acted)
      }

    scene = improviser.improvise(edit rng, checked_scene_length)
    if stage.perform(scene).trace == model.predict(scene) { agreed += 1 }
  }

  Console.print(
    "The model and the real processes agreed on {agreed} of {scene_count} scenes (seed {seed})."
  )
  agreed == scene_count
}
