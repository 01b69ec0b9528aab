// merger [SCRIPT] [--seed N] [--trace]
import cli
import io
import system
import ./journal
import ./player
import ./script { LineError }

// A laptop's disk is only reached through the journal.
claim never uses journal.Storage except [journal.save, journal.recover]

// Plays a script of coauthors' edits over an unreliable simulated network, and shows each copy.
data Options {
  script: cli.File?,  // read from standard input if it's left out
  seed: u64 = 1,      // choose other losses, delays and torn writes
  trace: Bool,        // print what happens to each message
}

Options is cli.Cli { script as "SCRIPT" }

const step_failed = 1
const unreadable_script = 2

fn read_all(file: cli.File?) -> List<u8> { io.reader_or_stdin(file?.path()).read_all() }

fn report_line(exit_code: u8, error: LineError) -> u8 {
  io.report(exit_code, "merger: line {error.line}: {system.unquoted_line(error.message)}")
}

fn main() -> u8 {
  options = cli.read<Options>("merger") catch e { return cli.report(e) }
  input = read_all(options.script) catch e { return io.report(unreadable_script, "merger: {e}") }
  text = input.utf8() else return io.report(unreadable_script, "merger: the script isn't UTF-8")
  parsed = script.parse(text) catch e { return report_line(unreadable_script, e) }
  player.play(parsed, options.seed, options.trace) catch e { return report_line(step_failed, e) }
  0
}
