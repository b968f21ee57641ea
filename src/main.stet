// The command itself. Only this module uses ports.
import cli
import io
import ./messages
import ./public_notes

// Writes release notes from a file of change messages.
data Options {
  file: cli.FileOrDash?,  // the messages, oldest first (default: standard input)
}

Options is cli.Cli { file as "FILE" }

fn main() -> u8 {
  options = cli.read<Options>("release-notes") catch e { return cli.report(e) }
  input = io.reader_or_stdin(options.file?.path()).read_all() catch e {
    return io.report(2, "release-notes: {e}")
  }

  output = public_notes.write(messages.parse(input.utf8_lossy()))
  io.with_stdout(add => add(output)) catch e {
    return io.report(3, "release-notes: the output is incomplete: {e}")
  }

  0
}
