import ./helpers { households_of, wrote }

fn couple() -> Household {
  households_of("A1,Ann,H1,1 Elm St,10000\nA2,Bo,H1,1 Elm St,10000\n")[0]
}

fn with_second(run: exec.RunResult) -> Piece {
  gather(couple(), [whole_statement("A1", wrote("a\u{c}end A1 1\n")), whole_statement("A2", run)])
}

test "each statement begins on a new sheet" {
  piece = with_second(wrote("b\u{c}c\u{c}end A2 2\n"))
  expect piece.sides == "a\u{c}\u{c}b\u{c}c\u{c}".bytes
  expect piece.extent == Extent { pages: 3, sheets: 2 } and piece.household == "H1"
}

test "output that's cut short anywhere withholds the whole household" {
  whole = "b\u{c}c\u{c}end A2 2\n"
  expect with_second(wrote(whole[..each(0..whole.size)])) fails FailedRendering {
    account: "A2",
    ..,
  }
}

test "a statement that's for another account, miscounted or empty is refused" {
  output = each("b\u{c}end A1 1\n", "b\u{c}end A2 2\n", "end A2 0\n", "b\u{c}end A2 1\nmore")
  expect with_second(wrote(output)) fails FailedRendering { account: "A2", .. }
}

test "output that looks whole is refused unless its renderer ended well" {
  good = wrote("b\u{c}end A2 1\n")
  status: exec.ExitStatus = each(:exited(1), :killed(9), :timed_out, :too_large, :canceled)
  expect with_second(exec.RunResult { ..good, status }) fails FailedRendering { .. }
  expect with_second(exec.RunResult { ..good, complete: false }) fails FailedRendering {
    account: "A2",
    problem: "left a process running",
  }
}

expect [1, 6, 7, 50, 51].map(sheets => envelope_for(sheets).name).join(" ")
  == "letter letter flat flat parcel"
