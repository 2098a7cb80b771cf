// The limits that README.md gives. If one of these answers is improved, change README.md too.
import server/scenarios { CommandResult }
import ../helpers { expect_run, opening }

fn resolution(label: Str, line: Int, wording: Str) -> Text {
  "Resolution {label} (line {line}: 3 for, 0 against; 3 present)\n  {wording}\n"
}

test "an amendment can cut or overlook some words" with scenarios {
  (wording, change, adopted) = each(
    ("Raise the members' dues.", `insert "own" before "' dues"`, "Raise the members own' dues."),
    ("Open 9:30-10:30, not 10:30.", `replace "10:30" with "11"`, "Open 9:30-10:30, not 11."),
    (`Put “Shut” or "Shut".`, `replace "\"Shut\"" with "Open"`, "Put “Shut” or Open."),
    ("Ask a co‑op or a co-op.", `replace "co-op" with "shop"`, "Ask a co‑op or a shop."),
  )
  business = """
    motion M: {wording}
    amend A to M: {change}
    vote A: 3 for, 0 against
    vote M: 3 for, 0 against
    """
  expect_run("in", opening + business, CommandResult { stdout: resolution("M", 7, adopted) })
}

test "a departure can be read as wording" with scenarios {
  (typed, adopted) = each(
    ("Go. leave: Cy\n", "Go. leave: Cy"),
    ("Go.\n| Leave: Cy", "Go. Leave: Cy"),
    ("Go.\n|| leave: Cy", "Go. | leave: Cy"),
  )
  business = "motion M: {typed}\nvote M: 3 for, 0 against"
  expect_run("in", opening + business, CommandResult { stdout: resolution("M", 6, adopted) })
}

test "a count that's too high leaves later votes trusted" with scenarios {
  business = """
    motion M1: Go.
    vote M1: 4 for, 1 against
    motion M2: Stay.
    vote M2: 3 for, 0 against
    """
  expect_run("in", opening + business, CommandResult {
    exit_code: 1,
    stdout: resolution("M2", 7, "Stay.")
      + "\nINCOMPLETE: the minutes have 1 error. Withheld: M1.\n",
    stderr: "in:5: error: the count adds up to 5, with only 3 present\n",
  })
}
