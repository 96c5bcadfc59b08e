import ./batch { Batch }
import ./lane { Lane }
import ./samples

fn chart_of(play: Play) -> Text {
  var page = Page.new()
  add_all(edit page, [play])
  page.bytes().utf8_lossy()
}

// A row's cells, from all of the chart's strips.
fn cells_of(chart: Str, label: Str) -> Text {
  chart.lines().filter_map(row => row.strip_prefix(label.pad_end(label_width))).join("")
}

test "the table motor stops at the interlock, since the mechanic cranks the table home" {
  var lines = Batch.new(), lane = Lane.new()
  lines.read("1 2 3 early-cam")
  chart = chart_of(lane.play_some(lines, 1)[0])
  stop = cells_of(chart, "interlock").find('!') else panic("no stop")
  expect cells_of(chart, "table motor")[stop - 1..stop + 2] == "#__"
}

// A motor moves its shaft one notch in a tick. The mechanic's crank moves it further.
fn motor_cells(angles: [Int]) -> Text {
  var cells = ""
  for tick, angle in angles {
    cells.push(if angles.get(tick + 1) == (angle + 1) % shafts.notches { '#' } else { '_' })
  }

  cells
}

test "in every chart, a motor is on just when it turns its shaft" {
  set_time_limit(120s)
  samples.each_cycle((play, shots) => {
    chart = chart_of(play)
    expect cells_of(chart, "sweep motor") == motor_cells(shots.map(now => now.shafts.sweep))
    expect cells_of(chart, "table motor") == motor_cells(shots.map(now => now.shafts.table))
  })
}
