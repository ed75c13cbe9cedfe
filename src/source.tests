import system { FakeDisk }
import ./examples { source_of }
import ./syntax { Malformed }

with Fs, Disk, FileInfo, FileControl = FakeDisk.new()

test "it reads a header after a byte-order mark and blank lines" {
  header = source_of("\u{feff}\n\r\nid;\"a \"\"b\"\"\n\"\r\n1;2").header(';')
  expect header.names.map(name => name.utf8_lossy()) == ["id", "a \"b\"\n"]
  expect header.text == "id;\"a \"\"b\"\"\n\"".bytes
  expect header.line_ending == "\r\n" and header.has_byte_order_mark and header.end == 21
}

test "a header can be long" {
  expect source_of("name,".repeat(2000) + "last").header(',').layout.columns == 2001
}

test "a file with nothing but blank lines has no header" {
  expect source_of(each("", "\n\r\n", "\u{feff}")).header(',') fails NoHeader {}
}

test "a header's quote has to be closed" {
  expect source_of("\na,\"b\n").header(',') fails Malformed { offset: 1, problem: :unclosed_quote }
}

test "a file always ends with one line feed" {
  source = source_of(each("a\nb", "a\nb\n"))
  expect source.read_up_to(0, 99) == "a\nb\n".bytes
  expect source.read_up_to(3, 99) == "\n".bytes
  expect source.read_up_to(4, 99).is_empty()
  expect source.line_at(1) == 1 and source.line_at(2) == 2
}

test "a file that's cut short is noticed" {
  source = source_of("a\nb\n")
  expect source.check_unchanged() succeeds
  io.open_to_write("in").resize(2)
  expect source.read_up_to(0, 4) fails io.Error { reason: :changed, .. }
  expect source.check_unchanged() fails io.Error { reason: :changed, .. }
}

test "a second handle reads the same file, even if its name is gone or reused" {
  source = source_of("a\n".repeat(min_size_to_reopen))
  expect source.reopened() is not none
  expect source.with_own_handle(own => own.read_up_to(2, 2)) == "a\n".bytes

  if each(true, false) { io.remove("in") } else { io.save("in", "b\n".repeat(min_size_to_reopen)) }
  expect source.with_own_handle(own => own.read_up_to(2, 2)) == "a\n".bytes
}
