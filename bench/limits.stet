// What the checks on time share.

// The program's one argument. If it's none, the reason has been logged.
pub fn given_node_count() -> Int? {
  if Env.args() is [number] and number.to_int() is some(node_count) and node_count >= 1000 {
    return node_count
  }

  Log.line("give one argument, a number of nodes that's at least 1000")
  none
}

pub fn check(what: Str, took: Duration, limit: Duration) -> Bool {
  Console.print("{what}: {took} of {limit}, {if took <= limit { "ok" } else { "TOO SLOW" }}")
  took <= limit
}
