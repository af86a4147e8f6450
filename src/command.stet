// Reads a command's line.
import ./segment { Label }

pub type Command = data(Size) | want(Label) | follow | report | end

// Returns none if the line isn't a command.
pub fn parse_command(line: [u8]) -> Command? {
  match (try line.utf8()).words().list() {
    ["data", size] => :data(try Size.of(try size.parse_digits(10)))
    ["want", id, size, checksum] => :want(try parse_label(id, size, checksum))
    ["follow"] => :follow
    ["report"] => :report
    ["end"] => :end
    else => none
  }
}

fn parse_label(id: Str, size: Str, checksum: Str) -> Label? {
  segment.checked_label(
    try u32.of(try id.parse_digits(10)),
    try u32.of(try size.parse_digits(10)),
    try u32.of(try checksum.parse_digits(16)),
  )
}
