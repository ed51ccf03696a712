// What a mix of squares has to add up to.
import ./ideal { Multiple }
import ./problem { Problem }
import ./symmetry { Symmetry }

// It's the problem's target, apart from any sum of these multiples of the equations' gaps. Each
// square comes with its images under the symmetry.
pub data Goal { problem: read Problem, symmetry: read Symmetry, multiples: [Multiple] = [] }
