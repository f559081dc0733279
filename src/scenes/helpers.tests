// The steps that the scenes in this folder share. A scene runs the real main on a simulated
// network, disk and clock. Each client's name stands for a connection of its own, which stays open.
import tasks
import server/scenarios { close, power_loss, start, write_bytes }
import ../main

// ## The server

pub fn with_server(scenario: fn()) {
  scenarios.run(main.main, settings: ["--listen", "127.0.0.1:8090"], scenario)
}

pub fn cut_power_and_restart() {
  power_loss()
  start([])
}

// ## Sending

// Returns the reply, which is empty if there wasn't one.
pub fn send(client: Str, request: Str) -> Text {
  write_bytes(client, "{request}\n", 10s).bytes().utf8_lossy().trim_end()
}

// Each request has to get just `OK`.
pub fn send_all(client: Str, requests: [Str]) {
  for request in requests { expect (request, send(client, request)) == (request, "OK") }
}

// Each pair is a client and its request. The test runs many times, to try different orders.
pub fn send_at_once(pairs: [(Str, Str)]) -> List<Text> {
  simulate(only: [], () => tasks.map_index(pairs.size, i => send(pairs[i].0, pairs[i].1)))
}

// Sends the requests and then a COMMIT, which has to pass. It has to check every supplied day,
// unless `days` gives the number that are in a schedule's season.
pub fn commit(client: Str, requests: [Str], days: Int? = none) {
  send_all(client, requests)
  expected = checked(days else supplied_days())
  expect send(client, "COMMIT") == expected
}

// This asks on a connection of its own, since any request of a client's would catch its draft up.
pub fn supplied_days() -> Int {
  count = lines_after("day ", "counter", "DAYS").size
  close("counter")  // Otherwise a restart would leave it dead for the next call.
  count
}

// ## Reading replies

// The reply to a CHECK or a COMMIT that passes.
pub fn checked(days: Int) -> Text {
  if days == 1 { "checked 1 day\nOK" } else { "checked {days} days\nOK" }
}

pub fn last_line(reply: Str) -> Text { reply.lines().last() else panic("there's a reply") }

// Returns "OK", or the code of the reply's error.
pub fn code_for(client: Str, request: [u8]) -> Text {
  status = last_line(write_bytes(client, concat([request, "\n"]), 10s).bytes().utf8_lossy())
  status.trim_prefix("ERR ").cut(' ').0
}

// Returns the lines of a reply that begin with a prefix, without it.
pub fn lines_after(prefix: Str, client: Str, request: Str) -> List<Text> {
  reply = send(client, request)
  reply.lines().filter_map(line => "{try line.strip_prefix(prefix)}")
}

pub fn shows(client: Str, subject: Str, line: Str) -> Bool {
  send(client, "SHOW {subject}").lines().has(line)
}
