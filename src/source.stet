// The input file, which every pass reads through.
import csv
import file_details
import io
import system { FileKind, FileTime }
import unix { Metadata }
import ./block { Block, BlockSize }
import ./syntax { Layout, Lexer }

pub const byte_order_mark: [u8] = "\u{feff}".bytes

// How much to read at a time while following a single record.
const piece_size = 4096

// The file is treated as ending with a line feed, whether or not it does, so that its last record
// is like any other. A last carriage return gets none, since that would hide a mistake.
pub type Source { path: Path, file: io.File, opened_as: Version, pub readonly size: Size }

// What tells one file, or one state of it, from another. An edit can put `modified` back, as
// `cp -p` does, but only the system sets `changed`.
data Version {
  kind: FileKind,
  device: Int,
  inode: Int,
  size: Int,
  modified: FileTime,
  changed: FileTime,
}

fn version_of(file: io.File) -> Version {
  Metadata { kind, device, inode, size, modified, changed, .. } = file_details.metadata_of(file)
  Version { kind, device, inode, size, modified, changed }
}

pub data Header {
  layout: Layout,
  names: List<List<u8>>,  // its cells' values
  text: List<u8>,         // as the file has it, without the line ending
  line_ending: Text,
  has_byte_order_mark: Bool,
  end: Size,  // where the records begin
}

pub data NoHeader {}

// Refuses a pipe, which can't be read twice.
pub fn Source.open(path: Path) -> Source {
  file = io.open(path)
  opened_as = version_of(file)
  if opened_as.kind is :folder { fail file.error(:is_folder) }
  if opened_as.kind is not :file { fail file.error(:not_file) }
  stored = opened_as.size
  Source { path, file, opened_as, size: stored + Int(needs_line_feed(file, stored)) }
}

fn needs_line_feed(file: io.File, size: Int) -> Bool {
  if size == 0 { return false }
  last = file.read_exact(size - 1, 1) else fail file.error(:changed)
  not syntax.line_breaks.has(last[0])
}

// In a well-formed file, this is true unless the last byte is a line feed.
pub fn Source.has_added_line_feed(self) -> Bool { @size > @opened_as.size }

// Below this size, a file doesn't take enough reads to be worth opening again.
const min_size_to_reopen = 64 << 10

// Cores that share a handle contend for it on every read, so this gives `work` one of its own. If
// the path no longer leads to the same file, `work` shares this one after all.
pub fn Source.with_own_handle<T: Owned, E>(self, work: fn(Source) -> T fails E) -> T {
  if @reopened() is some(own) { work(own) } else { work(self) }
}

fn Source.reopened(self) -> Source? {
  if @size < min_size_to_reopen { return none }
  file = io.open(@path) catch _ { return none }
  version = version_of(file) catch _ { return none }
  if version != @opened_as { return none }
  Source { path: @path, file, opened_as: @opened_as, size: @size }
}

pub fn Source.changed(self) -> io.Error { @file.error(:changed) }

// Fails if the file's size or times aren't what they were when it was opened.
pub fn Source.check_unchanged(self) {
  if version_of(@file) != @opened_as { fail @changed() }
}

// Fills `into` with the bytes at an offset.
pub fn Source.read(self, offset: Size, edit into: [u8]) {
  require offset + into.size <= @size

  if into.is_empty() { return }
  stored = min(into.size, @opened_as.size - offset)
  if @file.read_at(offset, edit into[..stored]) < stored { fail @changed() }
  if stored < into.size { into[stored] = '\n' }
}

// Returns the bytes at an offset, and fewer than `size` only at the end of the file.
pub fn Source.read_up_to(self, offset: Size, size: Size) -> List<u8> {
  var bytes = List.filled(min(size, @size - offset), u8(0))
  @read(offset, edit bytes)
  bytes
}

// Reads bytes that begin with a record, and finds their cells.
pub fn Source.load(self, offset: Size, size: BlockSize, edit into: Block) {
  into.load(offset, size, (edit bytes) => @read(offset, edit bytes))
}

// Returns the offset just after the record or blank line that begins at `start`. It fails at
// `horizon` as if the file ended there.
pub fn Source.end_of_record(self, start: Size, horizon: Size, edit lexer: Lexer) -> Size {
  require horizon <= @size

  for at in start..horizon by piece_size {
    if lexer.feed(@read_up_to(at, min(piece_size, horizon - at))) is some(used) { return at + used }
  }

  fail lexer.cut_short()
}

// Reads the first record that isn't blank.
pub fn Source.header(self, separator: csv.Separator) -> Header {
  has_byte_order_mark = @read_up_to(0, byte_order_mark.size) == byte_order_mark
  var start: Size = if has_byte_order_mark { byte_order_mark.size } else { 0 }
  while start < @size {
    var lexer = Lexer.for_header(separator, start)
    end = @end_of_record(start, @size, edit lexer)
    if not lexer.is_blank {
      return @header_at(start, end, Layout { separator, columns: lexer.cells }, has_byte_order_mark)
    }

    start = end
  }

  fail NoHeader {}
}

fn Source.header_at(
  self,
  start: Size,
  end: Size,
  layout: Layout,
  has_byte_order_mark: Bool,
) -> Header {
  line = @read_up_to(start, end - start)
  cells = syntax.cells(line, layout.separator)
  if cells.size != layout.columns { fail @changed() }
  Header {
    layout,
    names: cells.map(cell => syntax.value(cell)),
    text: line.trim_end_chars(syntax.line_breaks),
    line_ending: if line.ends_with("\r\n") { "\r\n" } else { "\n" },
    has_byte_order_mark,
    end,
  }
}

// Returns the number of the line that has this offset. Only an error needs it, so no pass counts
// lines.
pub fn Source.line_at(self, offset: Size) -> Int {
  var line = 1
  @file.read_with(max_bytes: offset, piece => { line += piece.count(byte => byte == '\n') })
  line
}
