// Helpers for the tests in this folder and in main.tests, which run the real main on a simulated
// machine.
import server/scenarios { run_command }
import ../main

pub fn with_files(files: [(Str, [u8])], scene: fn()) {
  scenarios.run(main.main, autostart: false, files: files, scene)
}

pub fn lines(all: [Str]) -> Text { all.map(line => "{line}\n").join("") }

// Checks what's printed for the folder docs, which has broken links.
pub fn expect_report(files: [(Str, [u8])], expected: [Str]) {
  with_files(files, () => {
    result = run_command("docs")
    expect result.exit_code == 1
    expect result.stdout == lines(expected)
  })
}
