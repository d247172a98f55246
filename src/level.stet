// The five nights of a run, and what makes each harder than the last.
import ./beetle { ExtraPace }

pub table Level | number: Size | extra_pace: ExtraPace {
  first         | 1            | 0
  second        | 2            | 2
  third         | 3            | 4
  fourth        | 4            | 6
  fifth         | 5            | 8
}

pub fn Level.next(self) -> Level? { Level.all.get(Int(self) + 1) }
