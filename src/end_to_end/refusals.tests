// Commands that exit with 2, and print no report.
import server/scenarios { CommandResult, run_command }
import ../main { chmod, with_files, with_tree }

test "mistakes on the command line" with scenarios {
  with_tree(() => {
    expect run_command("x")
      == CommandResult { exit_code: 2, stderr: "one-mistake: \"x\": no such file or folder\n" }
    expect run_command("/srv --team cmop") == CommandResult {
      exit_code: 2,
      stderr: "one-mistake: no group cmop is in /etc/group, so give its number\n",
    }

    expect run_command("").exit_code == 2 and run_command("/srv -n -1").exit_code == 2
  })
}

test "a command that's refused prints no script" with scenarios {
  (arguments, complaint) = each(
    ("comp", "--team"),
    ("archive --team 1000", "archive"),
    ("comp/2027.csv --team 1000", "2027.csv"),
    ("comp --team 1000 --sensitive *.csv --sensitive *.xlsx", "xlsx"),
    ("comp --team 62000 --team cmop", "cmop"),
  )
  with_files([("comp/2027.csv", "id,pay\n")], () => {
    result = run_command("{arguments} --script")
    expect result.exit_code == 2 and result.stdout == "" and result.stderr.contains(complaint)
  })
}

test "a --regroup or a --private that can't be right is refused" with scenarios {
  (options, complaint) = each(
    ("--regroup 63000", "--regroup 63000 isn't one of the --team groups"),
    ("--private 61002:61002 --script", "--private 61002:61002 needs --regroup"),
    ("--regroup 62000 --private 61002", "--private 61002 isn't of the form USER:GROUP"),
    (
      "--regroup 62000 --private 61002:0 --script",
      "--private 61002:0 isn't true, as that group also has user root",
    ),
    (
      "--regroup 62000 --private 61001:63000 --private 61002:63000",
      "--private 61002:63000 isn't true, as that group also has user 61001",
    ),
  )
  files: List<(Str, [u8])> = [
    ("comp/2027.csv", "id,pay\n"),
    ("/etc/passwd", "root:x:0:0::/root:/bin/sh\n"),
  ]
  with_files(files, () => {
    expect run_command("comp --team 62000 {options}")
      == CommandResult { exit_code: 2, stderr: "one-mistake: {complaint}\n" }
  })
}

test "a pattern that picks nothing is an error, and not an all-clear" with scenarios {
  with_tree(() => {
    expect run_command("/srv --sensitive pay --sensitive payrol")
      == CommandResult { exit_code: 2, stderr: "one-mistake: --sensitive payrol matches no file\n" }
    expect run_command("/srv --sensitive [a")
      == CommandResult { exit_code: 2, stderr: "one-mistake: --sensitive '[a' isn't a pattern\n" }
  })
}

test "a pattern can't have a `!`, and its case matters" with scenarios {
  (options, complaint) = each(
    ("--sensitive *.csv --sensitive !draft.csv", "--sensitive '!draft.csv' isn't a pattern"),
    ("--sensitive *.CSV", "--sensitive '*.CSV' matches no file"),
  )
  with_files([("comp/2027.csv", "id,pay\n"), ("comp/draft.csv", "id,pay\n")], () => {
    expect run_command("comp {options}")
      == CommandResult { exit_code: 2, stderr: "one-mistake: {complaint}\n" }
  })
}

test "a pattern that picks nothing doesn't hide a folder that couldn't be read" with scenarios {
  with_tree(() => {
    chmod("/srv/hr/comp/pay", 0o300)
    expect run_command("/srv --sensitive *.csv") == CommandResult {
      exit_code: 2,
      stderr: "one-mistake: --sensitive '*.csv' matches no file that was found, but /srv/hr/comp/pay wasn't surveyed: access is denied\n",
    }
  })
}

test "a folder or a pattern that's wrong for all of the folders is refused" with scenarios {
  (arguments, complaint) = each(
    ("comp archive --team 62000", "\"archive\": no such file or folder"),
    ("comp exports/bank.xlsx --team 62000 --script", "\"exports/bank.xlsx\": it isn't a folder"),
    (
      "comp exports --sensitive /2027.csv --sensitive /bank.xlsx --sensitive *.ods",
      "--sensitive '*.ods' matches no file",
    ),
    ("comp exports --sensitive exports/bank.xlsx", "--sensitive exports/bank.xlsx matches no file"),
  )
  files: List<(Str, [u8])> = [("comp/2027.csv", "id,pay\n"), ("exports/bank.xlsx", "x\n")]
  with_files(files, () => {
    expect run_command(arguments)
      == CommandResult { exit_code: 2, stderr: "one-mistake: {complaint}\n" }
  })
}

test "with folders that overlap, a pattern for folders still matches no file" with scenarios {
  patterns = "--sensitive /2027.csv --sensitive /pay/2027.csv --sensitive 2027.csv/"
  with_files([("comp/pay/2027.csv", "id,pay\n")], () => {
    expect run_command("comp comp/pay comp {patterns}") == CommandResult {
      exit_code: 2,
      stderr: "one-mistake: --sensitive 2027.csv/ matches no file\n",
    }
  })
}
