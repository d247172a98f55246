// The five nights of a run, and what makes each harder than the last. What happens in one of them
// is a Hunt.
import ./beetle { ExtraPace }

// `miss_limit` is how many misses wear the fox out.
pub table Night | number: Size | extra_pace: ExtraPace | miss_limit: Size? {
  first         | 1            | 0                     | none
  second        | 2            | 2                     | 6
  third         | 3            | 4                     | 5
  fourth        | 4            | 6                     | 4
  fifth         | 5            | 8                     | 3
}

pub fn Night.next(self) -> Night? { Night.all.get(Int(self) + 1) }
