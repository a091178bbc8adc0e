// Check traces, which judge a proposal but don't shape it.
import server/scenarios { CommandResult, run_command, write_file }
import ./setup { expect_nothing_saved, failure, image_in, with_counts, with_letters }

fn with_four_objects(checks: Str, scene: fn()) {
  with_letters(32, [""; 4], "worker web 10\nwrite a 0 4\nwrite c 0 4\n", () => {
    write_file("held.trace", checks)
    scene()
  })
}

test "check traces get a table of their own, and a line in the verdict" with scenarios {
  with_counts(() => {
    write_file("cron.trace", "worker cron 2\nwrite a 0 8\nwrite d 16 4\n")
    command = "arrange heap web.trace --check held.trace --check cron.trace --out new"
    expect run_command(command) == CommandResult {
      stdout: """
                                   workers  original  proposed
        pages with pointer fixes                   0         0
        private pages of each web       10         2         1
        private pages in all            10        20        10
        shared pages                               4         5
        total pages                               24        15
        private memory                       1.3 KiB     640 B
        total memory                         1.5 KiB     960 B
        pages with likely writes                   4         1
        worst case of each web          10         4         1
        worst total pages                         44        15

        check traces                workers  original  proposed
        pages with pointer fixes                    0         0
        private pages of each web        10         2         1
        private pages of each cron        2         2         2
        private pages in all             12        24        14
        shared pages                                4         5
        total pages                                28        19
        private memory                        1.5 KiB     896 B
        total memory                          1.8 KiB   1.2 KiB

        Rearranged the image, with 4 fields separated. It saves 576 B (37.5%).
        On the check traces it saves 576 B (32.1%).

        """,
    }
  })
}

test "a tie on the check traces keeps the original" with scenarios {
  checks = "worker web 10\nwrite a 0 4\nwrite b 0 4\nworker api 10\nwrite a 0 4\nwrite c 0 4\n"
  with_four_objects(checks, () => {
    expect run_command("arrange heap web.trace --check held.trace --out new") == CommandResult {
      stdout: """
                                   workers  original  proposed
        pages with pointer fixes                   0         0
        private pages of each web       10         2         1
        private pages in all            10        20        10
        shared pages                               2         2
        total pages                               22        12
        private memory                       1.3 KiB     640 B
        total memory                         1.4 KiB     768 B

        check traces               workers  original  proposed
        pages with pointer fixes                   0         0
        private pages of each web       10         1         2
        private pages of each api       10         2         1
        private pages in all            20        30        30
        shared pages                               2         2
        total pages                               32        32
        private memory                       1.9 KiB   1.9 KiB
        total memory                         2.0 KiB   2.0 KiB

        Kept the original, as the proposal doesn't use less total memory on the check traces.

        """,
    }

    expect image_in("new") == image_in("heap")
  })
}

test "a proposal that loses on the samples gets the plain verdict, whatever the checks say"
    with scenarios {
  with_four_objects("worker web 10\nwrite a 0 4\nwrite {each("b", "c")} 0 4\n", () => {
    write_file("web.trace", "worker web 10\nwrite a 0 4\n")
    result = run_command("arrange heap web.trace --check held.trace --out new")
    expect result.exit_code == 0 and result.stdout.contains("\n\ncheck traces ")
    expect result.stdout.ends_with(
      "\n\nKept the original, as the proposal doesn't use less total memory.\n"
    )
    expect image_in("new") == image_in("heap")
  })
}

test "check traces are refused as the samples are, before anything is written" with scenarios {
  cases: List<(Str, CommandResult)> = [
    ("held.trace", failure(1, "held.trace: line 2: there's no object called ghost")),
    ("web.trace --check web.trace", failure(1, "there are two traces for web")),
    ("x", failure(2, "\"x\": no such file or folder")),
  ]

  (files, refusal) = cases[each(0..3)]
  with_four_objects("worker web 10\nwrite ghost 0 4\n", () => {
    expect run_command("arrange heap web.trace --check {files} --out new") == refusal
    expect_nothing_saved()
  })
}

test "replay takes no check traces" with scenarios {
  with_counts(() => {
    result = run_command("replay heap web.trace --check held.trace")
    expect result.exit_code == 2 and result.stdout == ""
  })
}
