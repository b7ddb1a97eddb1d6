// Comparing a time with its limit.

pub fn check(what: Str, took: Duration, limit: Duration) -> Bool {
  Console.print("{what}: {took} of {limit}, {if took <= limit { "ok" } else { "TOO SLOW" }}")
  took <= limit
}
