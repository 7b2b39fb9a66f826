// How the scripts in this folder report a failure. They run as built programs, to try the sizes and
// the times that the tests in tests/ can't.

pub data CheckFailed { what: Text }

pub fn check_that(is_true: Bool, what: Str) {
  if not is_true { fail CheckFailed { what } }
}
