// A cycle told in words and pictures.
import ./captions { put_time, put_title, title_room }
import ./explanation
import ./film { Film }
import ./kinds
import ./lane { Play }
import ./page { Page, phrase, put, put_text }
import ./picture { Front }
import ./reels { Stage, Tick }
import ./sequence { Step }

table purpose(step: Step) -> Str {
  :ready  => "the lane is ready for the next ball"
  :guard  => "the sweep drops, to guard the machine from another ball"
  :settle => "the machine waits for rocking pins to fall"
  :reach  => "the table comes down to feel for standing pins"
  :lift   => "the grippers have closed, and the table lifts what they found"
  :rake   => "the sweep rakes the deck into the pit"
  :back   => "the deck is clear, and the sweep comes back"
  :load   => "the table is empty, and waits for ten pins from the bin"
  :set    => "the table takes its pins down"
  :rise   => "the table has let go, and rises"
  :park   => "the sweep and the table go home"
  :gutter => "the ball missed the pins, and the machine only sends it back"
}

const headings = Step.all.map(step => phrase<80>("{step.name}: {purpose(step)}.\n"))

const top_up_heading =
  phrase<80>("load: the table keeps its pins, and waits for the rest from the bin.\n")

const waiting_heading =
  phrase<80>("ready: the cycle is over, but the bowler waits for an upside-down pin.\n")

const heading_room = 96

const last_ball_note = "Only an upside-down pin can jam a rack's last ball: "
  + "the table stays up while the sweep rakes.\n\n"

// Shows the machine as each step of each ball's cycle begins, and whenever it stops.
pub simd fn add_all(edit page: Page, plays: [Play]) {
  for play in plays {
    film = Film.new(play)
    page.add(title_room, (edit out) => put_text(edit out, put_title(edit out, 0, play), "\n"))
    if has_harmless_fault(play) {
      page.add(last_ball_note.size, (edit out) => put_text(edit out, 0, last_ball_note))
    }

    starts = film.script.step_starts[..film.script.step_count]
    var shown = 0
    film.each_stop((tick, jam) => {
      begun = starts.count(start => start <= tick)
      add_steps(edit page, film, starts[shown..begun], is_stop_to_come: true)
      explanation.add_stop(edit page, film, tick, jam)
      shown = begun
    })

    add_steps(edit page, film, starts[shown..], is_stop_to_come: false)
  }
}

// Says whether the ball has a fault that would have jammed it, but for being its rack's last.
inline fn has_harmless_fault(play: Play) -> Bool {
  ball = play.ball
  (ball.off_spot | ball.slip != 0 or ball.early_cam) and play.kind == kinds.last_ball
}

simd fn add_steps(edit page: Page, film: Film, starts: [Tick], is_stop_to_come: Bool) {
  // By Stage. They're written out so that what they have in common is worked out once.
  fronts = [
    Front.of(film.racks(:hit)),
    Front.of(film.racks(:straightened)),
    Front.of(film.racks(:lifted)),
    Front.of(film.racks(:dropped)),
    Front.of(film.racks(:swept)),
    Front.of(film.racks(:loaded)),
    Front.of(film.racks(:set)),
  ]

  for tick in starts {
    pose = film.script.poses[tick]
    page.add(heading_room + picture.room, (edit out) => {
      heading = if film.script.routine == :top_up and pose.step == :load {
        top_up_heading
      } else if is_stop_to_come and pose.step == :ready {
        waiting_heading
      } else {
        headings[Int(pose.step)]
      }

      at = put(edit out, put_time(edit out, 0, tick), heading)
      at + picture.draw(edit out[at..at + picture.room], film, tick, fronts[Int(pose.stage)])
    })
  }
}
