// The score and jams commands. Each core reads a batch and plays it from a guess at how the lane
// will stand. Then they take turns to check their guesses and to print.
import ./batch { Batch }
import ./crew
import ./explanation
import ./input { Input }
import ./lane { Guess, Lane, Play }
import ./output { print }
import ./page { Page }
import ./picture
import ./sheet { Card }
import ./summary

// What's printed before the summary.
pub type Detail = nothing | sheets | jams

type Tally { detail: Detail, lane: Lane, card: Card, page: Page }

type Part { lines: Batch, guess: Guess? }
  claim if @guess is some(made) { made.is_of(@lines) }

pub fn print_all(take input: Input, detail: Detail) {
  start = Tally { detail, lane: Lane.new(), card: Card.new(), page: Page.new() }
  var end = crew.fold(input, Input.next, prepare, start, Tally.add)
  end.print_ending()
}

fn prepare(take text: List<u8>) -> Part {
  var lines = Batch.new()
  lines.read(text)
  Part { guess: Guess.of(lines), lines }
}

fn Tally.add(edit self, take part: Part) {
  var jammed = List<Play>()
  @lane.play_all(part.lines, part.guess, edit jammed)
  @page.clear()
  match @detail {
    :nothing => {}
    :sheets => @card.add(edit @page, part.lines.throws()[..@lane.played])
    :jams => explanation.add_all(edit @page, jammed)
  }

  print(@page.bytes())
  @lane.finish(part.lines)
}

fn Tally.print_ending(edit self) {
  @page.clear()
  @card.add_unfinished(edit @page)
  print(@page.bytes())
  if @detail == :jams and @lane.calls_for_help > 0 { print("{picture.key}\n") }
  print(summary.of(@lane))
}
