import cli
import io
import sockets  // This is where std catches signals, such as Ctrl-C. The game has no network.
import ./game
import ./level { Level }
import ./play { Role }
import ./position { DiveCount }
import ./session { Session }

// The comments on Options are the text of --help, which keeps their line breaks. It also puts each
// option's name before its comment, and its range and default after. So they break early, to fit in
// 80 columns there. Don't rewrap them.

// A Nap on the Way Down: a seal must sleep to win, and a shark must guess
// when it will wake.
data Options {
  // play the seal or the shark, or watch the computer play both
  role: Role = :seal,

  // how many dives the seal has, needing 4 rest
  // for each
  dives: DiveCount = 3,

  // replay the computer's luck from an earlier game
  seed: Int?,

  // how well the computer plays its side, or
  // both sides
  level: Level = :perfect,
}

Options is cli.Cli {
  role as "ROLE", dives as "--dives N", seed as "--seed N", level as "--level"
}

// The game has as many dives as were asked for, and the level that was asked for.
claim before Session.new(dives, _, level) {
  any cli.read<Options> returned options { dives == options.dives and level == options.level }
}

// A seed gives away every nap of the computer's seal. So unless the player chose it, it's drawn
// from more than anyone could search, and all of it is used.
claim before Session.new(_, seed, _) {
  any cli.read<Options> returned options {
    match options.seed {
      some(chosen) => seed == chosen
      none => any Random.below(count) returned drawn { count >= 1 << 62 and seed == drawn }
    }
  }
}

// A person gets the side that they asked for, and isn't told anything first, such as the seed.
claim before play.run(_, role) {
  not Console.print called and any cli.read<Options> returned options { role == options.role }
}

// The game never waits for a line unless all that it has printed has been written out.
claim never uses Stdin except [io.read_stdin_line]

claim before io.read_stdin_line(_) {
  last Stdout.flush returned :done and after Console.print returned _ { Stdout.flush called }
}

// No move can be made once the seed has been told.
claim before Session.play_order(_, _, _) { not Options.to_replay called }
claim before Session.play_computer(_) { not Options.to_replay called }

// Trying a move on a copy of the game would give its secret away. So moves are only made by the
// functions that are proved to keep it.
claim never uses game.Game.move_seal except [Session.play_computer, Session.play_order]
claim never uses game.Game.move_shark except [Session.play_computer, Session.play_order]
claim never uses Session.play_computer except [play.run]
claim never uses Session.play_order except [play.run]

fn main() -> u8 {
  // Ctrl-C cancels the wait for a line, and the game then closes as it does after `quit`, however
  // slowly its output is read.
  (exit_code, received) = sockets.until_signal([:int], forever, play_from_command_line)
  if received is some(signal) { Signals.exit_with_signal(signal) }
  exit_code
}

// Plays the game that the options ask for, and returns the exit code.
fn play_from_command_line() -> u8 {
  options = cli.read<Options>("nap") catch e { return cli.report(e) }
  seed = options.seed else Random.below(Int.max_value())
  var session = Session.new(options.dives, seed, options.level)
  play.run(edit session, options.role) catch e {
    return match e {
      io.Error(error) => io.report(2, "nap: {error}")
      play.ClosedPipe(_) => end_by_closed_pipe()
    }
  }

  // This comes last, since it would give away the computer's choices.
  Console.print("To replay this game: {options.to_replay(seed)}")
  0
}

// A print to a closed pipe ends the program quietly, by SIGPIPE. A flush only reports it, and the
// runtime then complains of any further print. So this ends the program in the same way as a print.
fn end_by_closed_pipe() -> u8 {
  Signals.exit_with_signal(:pipe)
  141
}

fn Options.to_replay(self, seed: Int) -> Text {
  words = "{@role.name} --dives {@dives} --seed {seed}"
  if @level is :perfect { words } else { "{words} --level {@level.name}" }
}
