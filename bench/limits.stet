// What the programs here share. Each one times a call with `timed`. A check then judges that time
// with `check`, and ends with the `exit_code` of its verdicts.

// The program's one argument. If it's none, the reason has been logged.
pub fn given_node_count() -> Int? {
  if Env.args() is [number] and number.to_int() is some(node_count) and node_count >= 1000 {
    return node_count
  }

  Log.line("give one argument, a number of nodes that's at least 1000")
  none
}

pub data Timed<T> { answer: T, took: Duration }

pub fn timed<T, E>(call: fn() -> T fails E) -> Timed<T> fails E {
  began = Clock.monotonic()
  answer = call()
  Timed { answer, took: Clock.monotonic() - began }
}

// Prints the verdict, and returns whether the time is within its limit.
pub fn check(what: Str, took: Duration, limit: Duration) -> Bool {
  Console.print("{what}: {took} of {limit}, {if took <= limit { "ok" } else { "TOO SLOW" }}")
  took <= limit
}

pub fn exit_code(verdicts: [Bool]) -> u8 {
  if verdicts.has(false) { 1 } else { 0 }
}
