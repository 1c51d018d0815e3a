// Handles one console: it reads each line, and sends the reply.
import net
import tasks
import server/listener
import ./protocol
import ./replies
import ./state

const max_line_size = 256
const outline_memory = 4 << 20  // Enough to build the longest outline, which is about 1 MB.

pub const options: listener.Options = listener.Options {
  idle_timeout: 30m,  // An operator may be away at the plate for a while.
  request_read_timeout: 30s,
  shutdown_timeout: 4s,
  files_per_connection: 0,
  limits: tasks.Limits { cpu: :per_slice(10s), memory: 16 << 20 },
}

pub fn handle_connection(edit connection: listener.Connection) {
  loop {
    connection.mark_idle()  // A shutdown doesn't wait for a connection that is between requests.
    line = connection.read_line(max_line_size)
    request = protocol.parse(line) catch reason {
      connection.send("{replies.refused(reason)}\n")

      // The client may be speaking another protocol, so its later lines mustn't move the rolls.
      if reason is :unknown { return }
      continue
    }

    if request is :query(:outline(_)) { connection.reserve_memory(outline_memory) }
    reply = state.respond(request) catch reason { replies.refused(reason) }
    connection.send("{reply}\n")
  }
}

// The listener calls this whenever a connection ends, unless handle_connection returned normally.
pub fn send_goodbye(socket: net.Conn, reason: listener.EndReason) {
  match reason {
    :full => _ = Net.write(socket, "ERR busy the server is full\n")
    :too_long => _ = Net.write(socket, "ERR too_long a line may have {max_line_size} bytes\n")
    :draining | :idle | :stopped(_) | :closed | :aborted => {}
  }
}
