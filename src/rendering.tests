import exec
import server/scenarios { now, read_file }
import ./helpers { new_job, notes, paper, print, rows, scene }

test "one bad rendering withholds its whole household, and says why" with scenarios {
  scene(() => {
    new_job(["3+1", "1+2 crashes", "2 truncates+1", "1 hangs", "100", "21"])
    _ = print(options: "--max-statement-bytes 500 --tray-sheets 10")
    expect notes()[1..] == [
      "the renderer of A2-2 exited with code 3",
      "the renderer of A3-1 didn't end with its account and page count",
      "the renderer of A4-1 took too long",
      "the renderer of A5-1 wrote too much",
      "too thick for a tray of 10 sheets",
    ]
    expect rows().map(row => row.sheets) == [3, none, none, none, none, 11]
    expect read_file("job/spool/0") is none and paper("letter") == ["H1"]

    expect print(renderer: "mended").exit_code == 0
    expect paper("letter") == ["H1", "H2", "H3", "H4"]
  })
}

test "renderers run at the same time, up to --jobs" with scenarios {
  scene(() => {
    new_job(List.filled(6, "1 hangs"))
    start = now()
    _ = print(options: "--jobs 3 --render-timeout 10s")
    expect 20_000 <= now() - start < 21_000
  })
}

test "a household whose renderer always hangs costs one timeout" with scenarios {
  scene(() => {
    new_job(["3", List.filled(20, "1 hangs").join("+")])
    start = now()
    expect print(options: "--render-timeout 1s").exit_code == 1
    expect notes() == ["", "the renderer of A2-1 took too long"] and paper("letter") == ["H1"]

    // H1 takes 2 s to print.
    expect now() - start < 4000
  })
}

table Rendering | customer: Str | problem: Str? {
  whole         | "1"           | none
  crashes       | "1 crashes"   | "exited with code 3"
  truncates     | "1 truncates" | "didn't end with its account and page count"
  hangs         | "1 hangs"     | "took too long"
  empty         | "0"           | "wrote no page"
  floods        | "100"         | "wrote too much"
}

type Statements = List<Rendering> where 1 <= it.size <= 4
type Month = List<Statements> where it.size <= 3

test "each household is rendered as far as its first failure" (month: Month) with scenarios {
  set_time_limit(120s)
  var started = 0, expected = List<Text>()
  for home, statements in month {
    var note = ""
    for member, statement in statements {
      started += 1
      problem = statement.problem else continue
      note = "the renderer of A{home + 1}-{member + 1} {problem}"
      break
    }

    expected.push(note)
  }

  names = month.map(statements => statements.map(statement => statement.customer).join("+"))
  scene(() => {
    new_job(names.map(name => name[..]))
    _ = print(options: "--max-statement-bytes 500")
    expect notes() == expected
    expect Exec.calls.count(words => words.has("render")) == started
  })
}
