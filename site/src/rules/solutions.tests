// A winning game of each set day, for the tests of the rules and of the page to play.
import ./days { Day }

// A bolt's slot, counting from 0, and then where to stand and the angle.
pub type Throw = (Int, Int, Int)

// The second of these sells two strips, and the fifth wins three stars and 65,000 F.
pub const mondays_win = solution(:monday)

// A beam search found these.
pub fn solution(day: Day) -> List<Throw> {
  match day {
    :monday => [(1, 350, -60), (1, 450, 30), (2, 50, 18), (0, 350, 30), (0, 350, 12)]
    :tuesday => [
      (0, 50, -12), (2, 450, -36), (0, 750, -66), (0, 450, 36), (1, 350, 36), (2, 250, -30),
      (1, 350, -36), (0, 750, -72),
    ]
    :wednesday => [
      (1, 450, -42), (2, 50, 60), (2, 250, 42), (2, 750, -48), (1, 750, -54), (1, 550, -48),
      (1, 750, -54),
    ]
    :thursday => [
      (1, 50, 48), (1, 150, 78), (2, 350, -24), (2, 350, -24), (2, 450, 24), (2, 350, -24),
      (2, 50, 48), (0, 350, -24), (1, 150, 78),
    ]
    :friday => [
      (0, 350, 48), (1, 350, 48), (2, 350, -42), (0, 250, -30), (2, 150, 42), (2, 350, -42),
      (2, 350, 48), (0, 250, 48), (1, 350, 48),
    ]
    :saturday => [
      (1, 750, -66), (0, 250, 48), (2, 50, 42), (2, 350, 36), (2, 250, 48), (2, 750, -66),
      (0, 50, 24), (0, 750, -66), (2, 50, 66), (1, 350, 42), (2, 450, 36), (0, 350, 42),
      (2, 250, 48),
    ]
    :night => []
  }
}
