// Requests and files that are refused, wherever the result would go.
import server/scenarios { run_command }
import /src/main { five_payments, refusal, with_input }

test "a wrong size, column, file or --out is refused" with scenarios {
  with_input("a,b,b\n1,2,3\n", () => {
    expect run_command("in -n 2 -s 1") == refusal(1, "can't draw 2 from a file of 1 record")
    expect run_command("in -n 1 -s 1 -b c")
      == refusal(2, `no column is called "c": the header has "a", "b", "b"`)
    expect run_command("in -n 1 -s 1 -b b") == refusal(2, `more than one column is called "b"`)
    expect run_command("in -n 1 -s 1 -o ./in") == refusal(2, "--out is the input file")
    expect run_command("x -n 1 -s 1") == refusal(3, `"x": no such file or folder`)
    expect run_command("in -n 1").exit_code == 2
    expect run_command("in -n -1 -s 1").exit_code == 2
  })
}

test "a sample that's larger than the file is refused, and never shortened" with scenarios {
  with_input(five_payments, () => {
    expect run_command("in -n 6 -s 1 -b region")
      == refusal(1, "can't draw 6 from a file of 5 records")
  })
}

test "a malformed file is refused, with the line of the record" with scenarios {
  (text, message) = each(
    ("", "the file has no header row"),
    ("a,b\n\"1\n\",2\n\n3\n", "line 5: the record has fewer cells than the header"),
    ("a,b\n1,\"2\n3,4\n", "line 2: a quote is never closed"),
    (
      "id,note\n1,\"two\nlines\"\n\n2,5\" nail\n3\n",
      "line 5: a cell has a quote in it, but doesn't begin with one",
    ),
    ("a,b\r1,2\r", "line 1: a carriage return isn't followed by a line feed"),
    ("a,b\r\n1,2\r", "line 2: a carriage return isn't followed by a line feed"),
  )

  with_input(text, () => { expect run_command("in -n 1 -s 1") == refusal(1, message) })
}
