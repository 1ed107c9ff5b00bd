// Which row is the header, and rows that repeat it.
import server/scenarios
import ../main {
  command, convert, expect_refusal, expect_report, free_text, gate, refusals, with_inputs,
}
import ../samples

test "blank rows above the header are dropped, and rows keep their numbers" with scenarios {
  report = """
    Converted 2 questions and 1 response.
    Other columns, copied unchanged: "id"

    Unreachable questions: none

    Stranded answers: 1
      row 6, respondent "ann", question "b": "x"

    """
  with_inputs(gate, ",,\n\n ,\nid,a,b\n,,\nann,n,x\n", () => expect_report(command, report))
}

test "a row that repeats the header is refused" with scenarios {
  (responses, row) = each(
    ("id,a,b\np1,x,y\nid,a,b\np2,x,y\n", 3),
    ("\u{feff}id,a,b\np1,x,y\np2,x,\n\u{feff}id,a,b\np3,x,y\n", 4),
    ("\u{feff}\"id\",\"a\",\"b\"\r\np1,x,y\r\n\u{feff}\"id\",\"a\",\"b\"\r\np2,x,y\r\n", 3),
  )
  with_inputs(free_text, responses, () => {
    expect_refusal(command, 1, "r.csv: row {row} repeats the header")
  })
}

test "a repeated header is named just for that, and not for its answers" with scenarios {
  header = "\u{feff}\"id\",\"a\",\"b\"\r\n"
  with_inputs(gate, "{header}ann,y,x\r\n{header}bo,n,\r\n", () => {
    expect_refusal(command, 1, "r.csv: row 3 repeats the header")
  })
}

test "wherever exports are joined, each later header is named, and nothing else is" (seed: u64) {
  sample = samples.coded(seed)
  (responses, rows) = sample.joined_exports(seed)
  expect refusals(sample, responses) == rows.map(row => "row {row} repeats the header")
}

test "a row that differs from the header in any cell is a response" {
  var cells: List<Text> = ["id", "a", "note", "b"]
  at = each(0..4)
  cells[at] = each("", "x", cells[at].upper_ascii(), " {cells[at]}", "{cells[at]}\u{feff}")
  expect convert(free_text, "id,a,note,b\n{cells.join(",")}\n").report.contains(" 1 response.")
}

test "a byte-order mark is ignored only at the start of a row" {
  expect convert(free_text, "id,a,b\nid,\u{feff}a,b\n").report.contains(" 1 response.")
}
