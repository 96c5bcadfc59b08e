// The input, in runs of whole lines.
import io

const byte_order_mark = "\u{feff}"

pub type Input { reader: io.Reader, is_started: Bool = false }

pub fn Input.open(path: Path?) -> Input { Input { reader: io.reader_or_stdin(path) } }

// Returns the lines that have arrived, and waits only if there are none. Only the last line of all
// can lack a newline.
pub fn Input.next(edit self) -> List<u8>? {
  var searched = 0, end = 0
  while end == 0 {
    if @reader.fill(searched + 1) == searched {
      if searched == 0 { return none }
      end = searched
    } else if @reader.buffered()[searched..].find_last('\n') is some(at) {
      end = searched + at + 1
    } else {
      searched = @reader.buffered().size
    }
  }

  text = @reader.buffered()[..end]
  lines = copy (if @is_started { text } else { text.strip_prefix(byte_order_mark) else text })
  @reader.skip(end)
  @is_started = true
  lines
}
