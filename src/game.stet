// The scoreboard for one game of ten-pin bowling.
must only panic explicitly

pub const frame_count = 10

// The longest game has two balls in each frame, and a bonus ball.
pub const most_balls = 2 * frame_count + 1

pub type Count = Int where 0 <= it <= 10
type FrameIndex = Int where 0 <= it <= frame_count

// A frame is scored by its first two balls, or by three if it's a strike or a spare. Those balls
// can belong to later frames.
pub type Frame {
  pub readonly counts: [Count; 3] = [0; 3],
  pub readonly fouls: [Bool; 3] = [false; 3],
  pub readonly size: Size = 0,
} where size <= 3

fn Frame.is_scored(self) -> Bool { @size == 3 or (@size == 2 and @counts[0] + @counts[1] < 10) }

fn Frame.points(self) -> Int { @counts[0] + @counts[1] + @counts[2] }

fn Frame.add(edit self, count: Count, is_foul: Bool) {
  if @is_scored() { return }
  @counts[@size] = count
  @fouls[@size] = is_foul
  @size += 1
}

pub type Game {
  pub readonly frames: [Frame; frame_count] = [Frame {}; frame_count],
  // The index of the frame that the next ball belongs to, or 10 when the game is over.
  pub readonly current: FrameIndex = 0,
  // How many pins the next ball is bowled at.
  pub readonly standing: Count = 10,
  pub readonly is_second_at_rack: Bool = false,
}
  claim @is_second_at_rack or @standing == 10

pub fn Game.new() -> Game { Game {} }

pub fn Game.is_started(self) -> Bool { @frames[0].size > 0 }

pub fn Game.is_over(self) -> Bool { @current == frame_count }

// Scores a ball. Returns true if no other ball may be bowled at this rack, whatever it left.
pub fn Game.roll(edit self, fallen: Count, is_foul: Bool = false) -> Bool {
  require not @is_over(), fallen <= @standing

  spec left = (old @standing) - if is_foul { 0 } else { fallen }
  claim @standing == if result or left == 0 { 10 } else { left }
  claim if @is_over() or is_foul { @standing == 10 }

  count: Count = if is_foul { 0 } else { fallen }

  // Only the two frames before this one can still be waiting for a bonus.
  for at in max(@current - 2, 0)..=@current { @frames[at].add(count, is_foul) }

  is_tenth = @current == frame_count - 1
  ends_game = is_tenth and @frames[@current].is_scored()
  is_last_ball = @is_second_at_rack or ends_game
  is_rack_done = is_last_ball or count == @standing
  is_frame_done = if is_tenth { ends_game } else { is_rack_done }

  @standing = if is_rack_done { 10 } else { @standing - count }
  @is_second_at_rack = not is_rack_done
  if is_frame_done { @current += 1 }
  is_last_ball
}

// Returns the running total under each frame, as far as the first that can't be scored yet.
pub fn Game.totals(self) -> List<Int> {
  var totals = List<Int>(), total = 0
  for frame in @frames {
    if not frame.is_scored() { break }
    total += frame.points()
    totals.push(total)
  }

  totals
}

pub fn Game.score(self) -> Int { @totals().last() else 0 }
