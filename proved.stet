// Rules that compare two calls.

import ./pursuit { Options, split }

pub proof fn options_leave_the_pattern(readings: [List<F64?>], noise: F64, a: Options, b: Options) {
  claim if split(readings, noise, a) returns first and split(readings, noise, b) returns second {
    identical(first.pattern, second.pattern) and first.rank == second.rank
  }
}
