// linkcheck FOLDER
//
// Prints each broken link on standard output, and anything else on standard error.
import cli
import system
import ./check
import ./load
import ./report
import ./suggest { Suggester }

// Checks the local links and heading anchors in a folder of Markdown. Exits with 1 if a link is
// broken, and with 2 if something couldn't be read.
data Options {
  folder: cli.File,  // the folder to check, with all that's below it
}

Options is cli.Cli { folder as "FOLDER" }

fn log(message: Str) { Log.line("linkcheck: {system.unquoted_line(message)}") }

fn main() -> u8 {
  claim never uses files except [files.read]

  options = cli.read<Options>("linkcheck") catch e { return cli.report(e) }
  top = options.folder.text()
  site = load.load(options.folder.path())
  failures = check.failures(site)

  var suggester = Suggester(site)
  for failure in failures {
    Console.print(report.failure_line(top, failure, suggester.replacements(failure)))
  }

  for line in report.unchecked_lines(top, site) { log(line) }
  log(report.summary(site, failures))
  check.outcome(site, failures).exit_code
}
