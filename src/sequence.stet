// The control sequence. The controller drives the motors as its step's row says until the row's
// signal comes on. Then it takes the row's action, and goes on to the next step.
import ./shafts { Cam, Drive }

pub type Signal =
  | cam(Cam)
  | ball       // The ball has hit the cushion.
  | gutter     // It went by in the gutter, and ten pins stand on their spots.
  | timer      // The ball has had time to go back, or the pins to stop rocking.
  | last_ball  // The scoreboard says that this rack is finished.
  | rack_held  // The table has the next ball's pins: any at all, or after a foul, all ten.
  | bin_full

pub type Action = nothing | return_ball | start_timer | grip | clear_deck | load_table | release

pub table Step | sweep: Drive | table: Drive | until: Signal       | action: Action | next: Step {
  ready        | :off         | :off         | :ball               | :return_ball   | :guard
  guard        | :run         | :off         | :cam(:sweep_guard)  | :start_timer   | :settle
  settle       | :off         | :off         | :timer              | :nothing       | :reach
  reach        | :off         | :run         | :cam(:table_bottom) | :grip          | :lift
  lift         | :off         | :run         | :cam(:table_clear)  | :nothing       | :rake
  rake         | :run         | :to_home     | :cam(:sweep_rear)   | :clear_deck    | :back
  back         | :run         | :to_home     | :cam(:sweep_guard)  | :nothing       | :load
  load         | :off         | :off         | :bin_full           | :load_table    | :set
  set          | :off         | :run         | :cam(:table_bottom) | :release       | :rise
  rise         | :off         | :run         | :cam(:table_clear)  | :nothing       | :park
  park         | :to_home     | :to_home     | :cam(:table_home)   | :nothing       | :ready
  gutter       | :off         | :off         | :timer              | :nothing       | :ready
}

// If this signal is on as the step ends, the controller goes to this step in place of the next.
pub table shortcut(step: Step) -> (Signal, Step)? {
  :ready  => (:gutter, :gutter)
  :settle => (:last_ball, :rake)
  :back   => (:rack_held, :set)
  else    => none
}
