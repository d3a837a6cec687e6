// Which pages aren't written, and what crashes, a failing disk or a second run can do.
import file_details
import sim
import server/scenarios { CommandResult, main_host, read_file, run_command }
import ./machine { lines, with_files }

test "a read-only page is left, and the others are still fixed" with scenarios {
  with_files([("d/a.md", "[x](B.md)"), ("d/b.md", "[x](A.md)")], () => {
    main_host().edit_disk((edit disk) => {
      with Fs, Disk, FileInfo, FileControl = edit disk { file_details.chmod("d/a.md", 0o444) }
    })

    expect run_command("--fix d") == CommandResult {
      exit_code: 2,
      stdout: "d/b.md:1:1: fixed: A.md -> a.md\nd/a.md:1:1: no such file: B.md (likely: b.md)\n",
      stderr: lines([
        "linkcheck: can't save d/a.md: it's read-only",
        "linkcheck: fixed 1 link in 1 page",
        "linkcheck: checked 2 pages, found 1 broken link",
      ]),
    }
  })
}

test "a symbolic link isn't written, and what works where it stands isn't broken" with scenarios {
  with_files([("d/a.md", "[x](setup.md)"), ("d/e/setup.md", ""), ("out.md", "[x](A.md)")], () => {
    main_host().edit_disk((edit disk) => {
      with Fs, Disk, FileInfo, FileControl = edit disk {
        file_details.make_symlink("../a.md", "d/e/link.md")
        file_details.make_symlink("../out.md", "d/out.md")
      }
    })

    expect run_command("--fix d") == CommandResult {
      exit_code: 1,
      stdout: run_command("d").stdout,
      stderr: lines([
        "linkcheck: d/a.md:1:1: not fixed (it would break a working link): setup.md -> e/setup.md",
        "linkcheck: not fixing d/out.md: it's a symbolic link",
        "linkcheck: fixed 0 links in 0 pages",
        "linkcheck: checked 4 pages, found 2 broken links",
      ]),
    }

    expect read_file("d/a.md") == "[x](setup.md)" and read_file("out.md") == "[x](A.md)"
  })
}

test "a page is replaced whole or not at all, whatever fails" with scenarios {
  with_files([("d/a.md", "[x](B.md)\n[y](#Teams)\n# Teams"), ("d/b.md", "")], () => {
    // If the disk fails to sync a page, the run says so. The next has nothing to fix, and so
    // doesn't touch the page, which a power cut can still put back as it was.
    scenarios.check_all_or_nothing("--fix d", reads: ["d"], second_run_lasts: false)
  })
}

test "two runs at once fix each link once" with scenarios {
  run_as_written()  // The other tests here are rerun with damaged inputs.
  with_files([("d/a.md", "[x](B.md)"), ("d/b.md", "[x](A.md)")], () => {
    operation = each(1..=60)
    (first, second) = sim.pause_at_file_operation(
      operation,
      1m,
      () => run_command("--fix d"),
      _ => run_command("--fix d"),
    )
    if operation == 60 { expect second is none }  // So no operation was left out.
    expect (first.stdout + (second?.stdout else "")).count("fixed:") == 2
    expect read_file("d/a.md") == "[x](b.md)" and read_file("d/b.md") == "[x](a.md)"
  })
}
