// Handles one connection. A reply is any number of lines of data, and then one that begins with OK
// or ERR. A change gets its OK only once it's on disk.
import error
import net
import runtime
import tasks
import server/listener { Connection }
import server/saved_state
import ./rejection { Rejection }
import ./report
import ./session { Session }

const max_line_size = 32 << 10  // A reading for every minute of a day takes half of this.

// A draft goes with its connection, so a client gets as long to type or to read as to think.
const max_pause = 1h

// A CHECK holds the problems that it lists, one subject's conflicts, and two copies of the setup,
// which share its stages. That comes to over a megabyte.
const memory_per_connection = 2 << 20

const store_memory = 32 << 20  // With every quota in use. Most of it is stages and weather.

pub fn options() -> listener.Options {
  listener.Options {
    idle_timeout: max_pause,
    request_read_timeout: max_pause,
    write_timeout: max_pause,
    shutdown_timeout: 10s,
    memory_per_connection,
    max_connections: max_connections(runtime.read(:memory_limit)),

    // Checking a site that's at every quota takes four to six seconds.
    limits: tasks.Limits { cpu: :per_slice(1m), memory: 64 << 20 },
  }
}

// Tasks are stopped once three quarters of the memory is in use. The listener gives half to its
// connections, so it needs a lower limit if the store might not fit in the other quarter.
fn max_connections(memory_limit: Int?) -> Int? {
  quarter = (try memory_limit) / 4
  if quarter >= store_memory { return none }
  max((3 * quarter - store_memory) / memory_per_connection, 1)
}

expect max_connections(128 << 20) is none and max_connections(127 << 20) == 31
expect max_connections(64 << 20) == 8 and max_connections(32 << 20) == 1

// Drafts are private because the store is the only data that connections share. Another shared
// port in this list would be a way round that.
pub fn handle_connection(edit connection: Connection)
    uses Clock, Log, Random, network.io, saved_state.Store, tasks {
  // **Prompt replies.** None is held back for a later request, which could take seconds.
  claim before Connection.read_line(_, _) {
    after Connection.send(_, _) returned _ { Connection.flush returned _ }
  }

  // A draft catches up with others' commits at every request.
  claim before Session.answer(_, _, _) {
    after Connection.read_line(_, _) returned _ { Session.catch_up returned _ }
  }

  var client = Session()
  loop {
    connection.flush()
    connection.mark_idle()  // A shutdown doesn't wait for a connection that is between requests.
    line = connection.read_line(max_line_size)
    client.catch_up()
    client.answer(edit connection, line) catch e {
      match e {
        Rejection(reason) => {
          for finding in reason.problems.listed { connection.send("{report.problem(finding)}\n") }
          connection.send("ERR {reason.code.name} {reason.message}\n")

          // The client may be speaking another protocol, so its later lines mustn't run. One
          // that has opened a draft isn't, and shouldn't lose it to a typing mistake.
          if reason.code is :unknown and not client.has_draft() { return }
        }
        error.Error(_) => return connection.send("ERR down the change may not have been saved\n")
        listener.EndReason(reason) => fail reason
      }
    }
  }
}

pub fn send_goodbye(socket: net.Conn, reason: listener.EndReason) {
  match reason {
    :full => _ = Net.write(socket, "ERR busy there are too many connections\n")
    :too_long => _ = Net.write(socket, "ERR long a line may have {max_line_size} bytes\n")
    :idle => _ = Net.write(socket, "ERR idle the connection timed out, and any draft is gone\n")
    :draining | :stopped(_) | :closed | :aborted => {}
  }
}
