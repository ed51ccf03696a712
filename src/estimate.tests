import ./problem { Problem }
import ./samples { asked }

fn estimated(text: Str, a: F64, b: F64) -> Text {
  Estimator(Problem.of(asked(text)).target).relative_value([a, b]).to_fixed(3)
}

test estimated {
  "a^2 >= b", 2.0, 1.0               => "0.600"
  "a^3 >= ab", -2.0, 1.0             => "-0.600"
  "ab >= a^2", 0.0, 5.0              => "0.000"
  "ab + 1 >= b", 0.0, 3.0            => "-0.500"
  "a^5000 >= 3 * 2^5000 b", 2.0, 1.0 => "-0.500"
}
