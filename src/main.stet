// linkcheck [--fix] [--ask] FOLDER
//
// Prints each change and each broken link on standard output, and anything else on standard error.
import cli
import system { Stdout }
import ./check { Failure }
import ./load
import ./mend { Results }
import ./replacement { Replacement }
import ./report
import ./site { Site }
import ./suggest { Suggester }

// Checks the local links and heading anchors in a folder of Markdown. Exits with 1 if a link is
// broken, and with 2 if something couldn't be read or saved.
data Options {
  fix: Bool,         // write each sure suggestion into its page
  ask: Bool,         // do the same, and ask about the other suggestions
  folder: cli.File,  // the folder to check, with all that's below it
}

Options is cli.Cli { folder as "FOLDER" }

fn log(message: Str) { Log.line("linkcheck: {system.unquoted_line(message)}") }

// Whether the line reports the failure with all of its best replacements, and no others.
spec fn reports(line: [u8], top: Str, site: Site, failure: Failure) -> Bool {
  any listed: List<Replacement> {
    suggest.are_the_best(listed, site, failure)
      and report.failure_line(top, failure, listed) == line
  }
}

fn print_failures(top: Str, site: Site, failures: [Failure]) {
  proved require every failure in failures { check.is_real(site, failure) }

  // Each failure gets one line, in order.
  claim Console.print.calls.size == failures.size
  claim before Console.print(line) {
    failures.get(Console.print.calls.size) is some(failure)
      and if site.is_like_a_disk() { reports(line, top, site, failure) }
  }

  var suggester = Suggester(site)
  for failure in failures {
    Console.print(report.failure_line(top, failure, suggester.replacements(failure)))
  }
}

fn print_results(top: Str, results: Results) {
  for each in results.written { Console.print(report.fixed_line(top, each)) }
  for line in report.unfixed_lines(top, results) { log(line) }
  log(report.fixed_summary(results.written))
}

fn main() -> u8 {
  claim never uses files except [files.read, mend.mend]
  claim never uses Console except [print_failures, print_results, cli.read, cli.report]
  claim never uses Stdin except [mend.mend]
  claim print_failures.calls.size <= 1

  // Pages are fixed only on request, and before the folder is read for the report.
  claim before mend.mend(_, _, asks) {
    not load.load called and any cli.read<Options>(_, _, _, _, _) returned options {
      (options.fix or options.ask) and asks == options.ask
    }
  }

  // Any valid command line loads a site, and the report and the exit code come from its failures.
  claim load.load called or cli.read failed _
  claim after load.load(_) returned site {
    any print_failures(_, shown, listed) returned _ {
      identical(shown, site) and listed == check.failures(site)
    }
  }

  claim every load.load(_) returned site {
    result
      == check.outcome(
        site,
        check.failures(site),
        has_unsaved: any mend.mend(_, _, _) returned results { not results.unsaved.is_empty() },
      ).exit_code
  }

  options = cli.read<Options>("linkcheck") catch e { return cli.report(e) }
  top = options.folder.text()
  var has_unsaved = false
  if options.fix or options.ask {
    results = mend.mend(options.folder.path(), top, options.ask)
    print_results(top, results)
    has_unsaved = not results.unsaved.is_empty()
  }

  // After fixing, the folder is read afresh, so that the report is just that of a plain check.
  site = load.load(options.folder.path())
  failures = check.failures(site)

  print_failures(top, site, failures)
  if Stdout.flush() is :failed(reason) { log("can't write the report: {reason}") }
  for line in report.unchecked_lines(top, site) { log(line) }
  log(report.summary(site, failures))
  check.outcome(site, failures, has_unsaved).exit_code
}
