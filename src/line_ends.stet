// Lets an answer that was typed ahead be read as a plain line.
import system { Stdin }

// The terminal leaves Enter as a CR if it was typed ahead while the line editor was open. This
// wraps Stdin, so that it still ends a plain line.
pub data CrToLf {}

fn as_line_end(byte: u8) -> u8 {
  if byte == '\r' { '\n' } else { byte }
}

pub CrToLf is Stdin {
  forward open_file, stat_file

  fn read(self, max_bytes: Int) -> Stdin.read {
    answer = Stdin.read(max_bytes)
    if answer is :ok(bytes) { :ok(bytes.map(as_line_end)) } else { answer }
  }

  fn read_into(self, edit into: [u8]) -> Stdin.read_into {
    answer = Stdin.read_into(edit into)
    for edit byte in into { byte = as_line_end(byte) }
    answer
  }
}
