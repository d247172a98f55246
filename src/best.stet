// The score to beat.
import ./best_file

// With `no_home`, it should be in the home folder, but there's none to be found.
pub type Storage = memory | file(Path) | no_home

pub type Best {
  pub readonly points: Size = 0,
  // Whether this run set it.
  pub readonly is_new: Bool = false,
  // The highest score whose save failed, until the file has as much.
  pub readonly unsaved: Size? = none,
  storage: Storage,
}
  claim every method { @points >= old @points }

pub fn Best.new(storage: Storage) -> Best {
  :file(path) = storage else return Best { storage }

  // A bad file mustn't stop the game. Each save looks at it again, and reports its own failure.
  Best { points: best_file.load(path) catch _ { 0 }, storage }
}

pub fn Best.begin_run(edit self) { @is_new = false }

pub fn Best.record(edit self, score: Size) {
  claim @points >= score

  // A tie sets nothing.
  claim if @is_new and not old @is_new { @points == score and score > old @points }

  // No score is given up, unless the file has just been raised to it or seen to hold as much.
  claim every owed in [score, old @unsaved else 0] {
    owed <= (@unsaved else 0)
      or @storage is :memory
      or any best_file.raise(_, raised) returned _ { raised >= owed }
  }

  highest = max(score, @unsaved else 0)
  held = save(@storage, highest)

  // Nothing is lower than 0, so that would never have been saved.
  @unsaved = if held is none and highest > 0 { highest } else { none }
  if held is some(rival) and rival > @points { (@points, @is_new) = (rival, false) }
  if score > @points { (@points, @is_new) = (score, true) }
}

// Returns what was stored before, or none if the save failed.
fn save(storage: Storage, score: Size) -> Size? {
  match storage {
    :memory => 0
    :file(path) => best_file.raise(path, score) catch _ { return none }
    :no_home => none
  }
}
