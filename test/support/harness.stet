// How the scripts time a job, and report a wrong answer.

pub data WrongAnswer { part: Text, found: Text, expected: Text }

// Does a job, and prints how long that took.
pub fn timed<T, E>(job: Str, work: fn() -> T fails E) -> T fails E {
  start = Clock.monotonic()
  answer = work()
  Console.print("{job}: {Clock.monotonic() - start}")
  answer
}

// Fails unless a part of an answer is as expected.
pub fn expect_equal<T: Equal + Shown>(part: Str, found: T, expected: T) {
  if found != expected {
    fail WrongAnswer { part, found: "{found}", expected: "{expected}" }
  }
}
