// The chart and watch commands. The cores take turns to play a page's worth of balls and to print,
// and draw their pages at the same time.
import ./batch { Batch }
import ./chart
import ./crew
import ./input { Input }
import ./lane { Lane, Play }
import ./output { print }
import ./page { Page }
import ./page_pool { Shelf, PagePool }
import ./story

// A page comes to about 300 kB. Smaller ones are slower to write to a file.
pub table Medium | balls_per_page: Size {
  charts         | 160
  stories        | 48
}

type Source { input: Input, lines: Batch, lane: Lane }
  claim @lane.is_in(@lines)

// Shows every ball of the input.
pub fn show_all(take input: Input, medium: Medium) {
  source = Source { input, lines: Batch.new(), lane: Lane.new() }
  with PagePool = Shelf.new() {
    crew.fold(
      source,
      (edit from) => from.next_plays(medium.balls_per_page),
      plays => {
        var loan = page_pool.borrow()
        draw(edit loan.page, plays, medium)
        loan
      },
      (),
      (edit _, take loan) => {
        print(loan.page.bytes())
        PagePool.take_back(loan)
      },
    )
  }
}

// Plays the whole input, and shows the ball that has this number. Returns how many there were.
pub fn show_one(take input: Input, medium: Medium, wanted: Int) -> Size {
  var lane = Lane.new(), lines = Batch.new(), page = Page.new()
  while input.next() is some(text) {
    invariant lane.played == 0

    lines.read(text)
    var jammed = List<Play>()
    if lane.balls < wanted <= lane.balls + lines.throws().size {
      lane.play(lines, wanted - lane.balls - 1, edit jammed)
      draw(edit page, lane.play_some(lines, 1), medium)
      print(page.bytes())
    }

    lane.play(lines, lines.throws().size, edit jammed)
    lane.finish(lines)
  }

  lane.balls
}

fn Source.next_plays(edit self, most: Size) -> List<Play>? {
  require most > 0

  loop {
    plays = @lane.play_some(@lines, most)
    if not plays.is_empty() { return plays }
    @lane.finish(@lines)
    @lines.read(try @input.next())
  }
}

fn draw(edit page: Page, plays: [Play], medium: Medium) {
  match medium {
    :charts => chart.add_all(edit page, plays)
    :stories => story.add_all(edit page, plays)
  }
}
