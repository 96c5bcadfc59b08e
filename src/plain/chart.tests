import ../ball { Ball }
import ./lane { Lane }
import ../spots

fn chart_of(ball: Ball) -> Text {
  var lane = Lane.new()
  draw(film.record(edit lane, ball))
}

test "a first ball's chart" {
  expect chart_of(Ball { knocked: spots.all & ~spots.of([7, 10]) }).trim_end() == """
    Ball 1 (game 1, frame 1) knocks over pins 1 2 3 4 5 6 8 9
    seconds       0    1    2    3    4    5    6    7    8    9    10   11   12   13   14
    step          |guard        |reach            |rake         |set              |park
                      |settle               |lift        |back              |rise       |ready
    sweep motor   ####____________________________##############__________________######_
    table motor   ______________########################________########################_
    sweep_home    #_____________________________________________________________________#
    sweep_guard   ____#############################_____________###################______
    sweep_rear    _______________________________________#_______________________________
    sweep_zone    _________________________________############__________________________
    table_home    ###############_______________________#########_______________________#
    table_bottom  __________________________#_______________________________#____________
    table_clear   ________________________________#_______________________________#______
    table_zone    ____________________############____________________############_______
    bin_full      #######################################################################
    pins standing 22222222222222222222222222................................2222222222222
         fallen   888888888888888888888888888888888888888................................
         in pit   .......................................88887777666655554444333322221111
         in wheel ...........................................1111222233334444555566667777
         on belt  11111111111111111111111111111111111111111111111111111111111111111111111
         in bin   XXXXXXXXXXXXXXXXXXXXXXXXXXXXXXXXXXXXXXXXXXXXXXXXXXXXXXXXXXXXXXXXXXXXXXX
         in table ..........................22222222222222222222222222222222.............
    """
}

test "a stop is marked at its tick, and the interlock's where both zones are on" {
  rows = chart_of(Ball { early_cam: true }).lines().map(row => "{row}")
  stop = rows.first_where(row => row.starts_with("interlock")) else panic("no stop")
  expect stop.count("!") == 1
  zones = rows.filter(row => row.contains("_zone"))
  expect zones.size == 2 and zones.all(row => row[stop.size - 1] == '#')
}

test "a long cycle goes on in a second strip" {
  text = chart_of(Ball { knocked: spots.all, upside_down: spots.all })
  expect text.contains("\nseconds       15   16 ") and text.count("!") == 10
}

test digit {
  0  => '.'
  10 => 'X'
  11 => '+'
}
