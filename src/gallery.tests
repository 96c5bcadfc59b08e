import ./plain/chart as plain_chart
import ./plain/film { Film }
import ./plain/story as plain_story
import ./samples
import ./spots

fn drawn(play: Play, medium: Medium) -> Text {
  var page = Page.new()
  draw(edit page, [play], medium)
  page.bytes().utf8_lossy()
}

// Generated games reach only some of the cycles, and no claim is about how they're drawn.
test "every cycle has the plain version's chart and story" {
  set_time_limit(120s)
  samples.each_cycle((play, shots) => {
    ending = if play.ball.foul { ", and is a foul" } else { "" }
    title = "Ball 1 (game 1, frame 1) knocks over {spots.describe(play.ball.knocked)}{ending}"
    cycle = Film { title, shots }
    expect drawn(play, :charts) == plain_chart.draw(cycle)
    expect drawn(play, :stories) == plain_story.tell(cycle)
  })
}
