import io

// Writes to standard output at once. If nobody's reading any more, the program ends quietly.
pub fn print(bytes: [u8]) { io.with_stdout(add => add(bytes)) }
