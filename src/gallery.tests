import ./plain/captions { describe }
import ./plain/chart as plain_chart
import ./plain/film { Film }
import ./plain/story as plain_story
import ./samples

fn drawn(play: Play, medium: Medium) -> Text {
  var page = Page.new()
  draw(edit page, [play], medium)
  page.bytes().utf8_lossy()
}

const lane_is_ready = " s, ready: the lane is ready for the next ball.\n"
const bowler_waits = " s, ready: the cycle is over, but the bowler waits for an upside-down pin.\n"

test "no story says that the lane is ready with a stop to come, or waits for none" {
  set_time_limit(120s)
  samples.each_cycle((play, _) => {
    told = drawn(play, :stories)
    expect told.count(lane_is_ready) + told.count(bowler_waits) == 1
    if told.cut_text(lane_is_ready).1 is some(rest) { expect not rest.contains("STOPPED") }
    if told.cut_text(bowler_waits).1 is some(rest) {
      expect rest.contains("STOPPED in step ready: upside_down")
    }
  })
}

// Generated games reach only some of the cycles, and no claim is about how they're drawn.
test "every cycle has the plain version's chart and story" {
  set_time_limit(120s)
  samples.each_cycle((play, shots) => {
    ending = if play.ball.foul { ", and is a foul" } else { "" }
    title = "Ball 1 (game 1, frame 1) knocks over {describe(play.ball.knocked)}{ending}"
    cycle = Film { title, shots }
    expect drawn(play, :charts) == plain_chart.draw(cycle)
    expect drawn(play, :stories) == plain_story.tell(cycle)
  })
}
