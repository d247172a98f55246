// The score to beat.

pub type Best {
  pub readonly points: Size = 0,
  // Whether this run set it.
  pub readonly is_new: Bool = false,
}
  claim every method { @points >= old @points }

pub fn Best.new() -> Best { Best {} }

pub fn Best.begin_run(edit self) { @is_new = false }

pub fn Best.record(edit self, score: Size) {
  claim @points >= score

  // A tie sets nothing.
  claim if @is_new and not old @is_new { @points == score and score > old @points }

  if score > @points { (@points, @is_new) = (score, true) }
}
