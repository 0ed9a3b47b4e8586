// The tests in this folder run the real main on a simulated machine, by these helpers.
import codec
import sha256
import server/scenarios { CommandResult, read_file_bytes, run_command, write_file }
import ../geometry { Position }

// A drawing's viewBox. One unit of `field` is one of the projector's.
pub const hundred_square = "0 0 100 100"
pub const field = "-32767 -32767 65534 65534"

pub const roomy = "--budget 600 --max-step 1500"

// What a run printed and saved.
pub data Show { list: Text, bytes: List<u8> }

// A point in a CSV file.
pub data Row { frame: Int, at: Position, is_lit: Bool, color: [Int; 3] }

pub fn path(id: Str, importance: Int, edges: Str) -> Text {
  "<path id='{id}' data-importance='{importance}' d='{edges}'/>"
}

// The shapes have a line each, from line 2 on.
pub fn write_frame(name: Str, shapes: [Text], page: Str = hundred_square) {
  write_file(name, "<svg viewBox='{page}' stroke='red'>\n{shapes.join("\n")}\n</svg>")
}

// Writes the shapes as a.svg, and runs that. The options may name more frames.
pub fn show_of(
  shapes: [Text],
  options: Str,
  page: Str = hundred_square,
  format: Str = "csv",
) -> Show {
  write_frame("a.svg", shapes, page)
  saved_by("a.svg {options}", format)
}

// The run has to succeed.
pub fn saved_by(arguments: Str, format: Str = "csv") -> Show {
  result = run_command("{arguments} -o show.{format}")
  expect result.exit_code == 0 and result.stderr == ""
  Show { list: result.stdout, bytes: read_file_bytes("show.{format}") else panic("it was saved") }
}

// The run has to list nothing and save nothing.
pub fn refusal_of(arguments: Str, format: Str = "csv") -> CommandResult {
  result = run_command("{arguments} -o refused.{format}")
  expect result.stdout == "" and read_file_bytes("refused.{format}") is none
  result
}

pub fn Show.text(self) -> Str { @bytes.utf8() else panic("it isn't an ILDA file") }

// The start of the file's SHA-256, for a test that pins every byte.
pub fn Show.digest(self) -> Text { codec.hex(sha256.sha256(@bytes)[..8]) }

// The file's spelling is checked too, so shows with the same rows have the same bytes.
pub fn Show.rows(self) -> List<Row> {
  lines = @text().split('\n').list()
  expect lines.first() == "frame,x,y,lit,red,green,blue" and lines.last() == ""
  lines[1..lines.size - 1].map(line => {
    [frame, x, y, lit, red, green, blue] =
      line.split(',').filter_map(cell => cell.to_int()) else panic("it's a point")
    expect line == "{frame},{x},{y},{lit},{red},{green},{blue}" and lit is 0 | 1
    Row { frame, at: Position { x, y }, is_lit: lit == 1, color: [red, green, blue] }
  })
}
