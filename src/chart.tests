import ./batch { Batch }
import ./lane { Lane }

fn chart_of(line: Str) -> Text {
  var lines = Batch.new(), lane = Lane.new(), page = Page.new()
  lines.read(line)
  add_all(edit page, lane.play_some(lines, 1))
  page.bytes().utf8_lossy()
}

// A row's cells, from all of the chart's strips.
fn cells_of(chart: Str, label: Str) -> Text {
  chart.lines().filter_map(row => row.strip_prefix(label.pad_end(label_width))).join("")
}

test "the table motor stops at the interlock, since the mechanic cranks the table home" {
  chart = chart_of("1 2 3 early-cam")
  stop = cells_of(chart, "interlock").find('!') else panic("no stop")
  expect cells_of(chart, "table motor")[stop - 1..stop + 2] == "#__"
}
