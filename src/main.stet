import cli
import io
import system
import ./index

// Checks a sensor's index.
data Options { file: cli.File }

Options is cli.Cli { file as "INDEX" }

fn report_error(exit_code: u8, message: Str) -> u8 {
  io.report(exit_code, "trimmer: {system.unquoted_line(message)}")
}

fn main() -> u8 {
  options = cli.read<Options>("trimmer") catch e { return cli.report(e) }
  text = io.read_text(options.file.path()) catch e { return report_error(2, e.unquoted()) }
  parsed = index.parse(text) catch e { return report_error(2, "line {e.line}: {e.message}") }
  Console.print(parsed.chunks.size.with_noun("chunk", "chunks"))
  0
}
