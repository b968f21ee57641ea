// The command itself. Only this module uses ports.
import cli
import io
import system
import ./corrections { Refusal }
import ./platforms { Platform }
import ./public_notes
import ./releases { UnknownRelease }
import ./report { Report }
import ./tester_list

type Document = public | testers

// Writes public release notes and a tester's list from a file of change messages.
data Options {
  file: cli.FileOrDash?,   // the messages, oldest first (default: standard input)
  only: Document?,         // write just one of the two
  platform: Platform?,     // write for just one platform
  since: Text?,            // start from this release (default: the last)
  corrections: cli.File?,  // the crew's corrections to the messages
}

Options is cli.Cli {
  since as "--since VERSION",
  file as "FILE",
  only as "--only",
  platform as "--platform",
  corrections as "--corrections FILE"
}

fn documents(report: Report, only: Document?) -> Text {
  match only {
    some(:public) => public_notes.write(report)
    some(:testers) => tester_list.write(report)
    none => "{public_notes.write(report)}\n{"-".repeat(60)}\n\n{tester_list.write(report)}"
  }
}

fn read_corrections(file: cli.File?) -> Text {
  if file is some(named) { io.read(named.path()).utf8_lossy() } else { "" }
}

fn refuse(refusal: Refusal) -> u8 {
  why = system.unquoted_line(refusal.reason.explanation())
  io.report(2, match refusal.id {
    some(id) => "release-notes: corrections, line {refusal.line_number}, id {id}: {why}"
    none => "release-notes: corrections, line {refusal.line_number}: {why}"
  })
}

fn main() -> u8 {
  options = cli.read<Options>("release-notes") catch e { return cli.report(e) }
  input = io.reader_or_stdin(options.file?.path()).read_all() catch e {
    return io.report(2, "release-notes: {e}")
  }

  entries = read_corrections(options.corrections) catch e {
    return io.report(2, "release-notes: {e}")
  }

  platforms =
    Platform.all.filter(platform => options.platform is none or options.platform == platform)
  report = Report(
    input.utf8_lossy(),
    platforms,
    options.since,
    corrections.parse(entries),
  ) catch e {
    return match e {
      Refusal(refusal) => refuse(refusal)
      UnknownRelease(lack) =>
        io.report(2, "release-notes: there's no release {lack.version} for {lack.platform.title}")
    }
  }

  io.with_stdout(add => add(documents(report, options.only))) catch e {
    return io.report(3, "release-notes: the output is incomplete: {e}")
  }

  match report.entries.count(entry => entry.needs_review()) {
    0 => 0
    1 => io.report(1, "release-notes: 1 message needs review")
    count => io.report(1, "release-notes: {count} messages need review")
  }
}
