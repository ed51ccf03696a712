// The question that a coach asks, and what it means.
import ./expression { Expression, Names, Point, Ratio }

pub table Comparison | symbol: Str {
  at_least           | ">="
  at_most            | "<="
  equal              | "="
}

// The sign of the inequality itself.
pub type Relation = Comparison where it != :equal

// One neighbouring pair of what follows a --given.
pub data Condition { left: Expression, comparison: Comparison, right: Expression }

pub spec fn Condition.holds_at(self, point: Point) -> Bool {
  left = @left.value_at(point)
  right = @right.value_at(point)
  match @comparison {
    :at_least => left.top * right.bottom >= right.top * left.bottom
    :at_most => left.top * right.bottom <= right.top * left.bottom
    :equal => left.top * right.bottom == right.top * left.bottom
  }
}

// The greater side minus the lesser, or an equation's left minus its right.
pub fn Condition.gap(self) -> Expression {
  claim every point: Point {
    (left, right) = (@left.value_at(point), @right.value_at(point))
    top = left.top * right.bottom - right.top * left.bottom
    result.value_at(point) == Ratio {
      top: if @comparison == :at_most { -top } else { top },
      bottom: left.bottom * right.bottom,
    }
  }

  claim every point: Point {
    @holds_at(point)
      == if @comparison == :equal {
        result.value_at(point).top == 0
      } else {
        result.value_at(point).top >= 0
      }
  }

  match @comparison {
    :at_least | :equal => :sum(@left, :negated(@right))
    :at_most => :sum(@right, :negated(@left))
  }
}

pub data Inequality {
  names: Names,
  left: Expression,
  relation: Relation,
  right: Expression,
  nonnegative: List<Size> = [],  // the variables that are at least 0
  given: List<Condition> = [],
}

pub spec fn Inequality.conditions_hold_at(self, point: Point) -> Bool {
  (every variable in @nonnegative { point.numerator_of(variable) >= 0 })
    and every condition in @given { condition.holds_at(point) }
}

pub spec fn Inequality.holds_at(self, point: Point) -> Bool {
  left = @left.value_at(point)
  right = @right.value_at(point)
  if @relation == :at_least {
    left.top * right.bottom >= right.top * left.bottom
  } else {
    left.top * right.bottom <= right.top * left.bottom
  }
}

// The side that's said to be larger, minus the other.
pub spec fn Inequality.gap_at(self, point: Point) -> Ratio {
  left = @left.value_at(point)
  right = @right.value_at(point)
  top = left.top * right.bottom - right.top * left.bottom
  Ratio { top: if @relation == :at_least { top } else { -top }, bottom: left.bottom * right.bottom }
}

pub fn Inequality.difference(self) -> Expression {
  claim every point: Point { @holds_at(point) == (result.value_at(point).top >= 0) }
  claim every point: Point { result.value_at(point) == @gap_at(point) }

  if @relation == :at_least { :sum(@left, :negated(@right)) } else { :sum(@right, :negated(@left)) }
}
