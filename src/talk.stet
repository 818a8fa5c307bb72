// Handles one connection. A command gets its reply only once it's on disk.
import error
import net
import tasks
import server/listener
import server/rules
import server/saved_state
import ./console
import ./protocol
import ./refusal { Refusal }
import ./reply
import ./state { State, database }

// This holds the widest table, with the longest names.
const max_line_size = 128 << 10

pub const options: listener.Options = listener.Options {
  idle_timeout: 1h,  // A person leaves the console open during a deploy.
  request_read_timeout: 1m,
  shutdown_timeout: 4s,
  files_per_connection: 0,
  memory_per_connection: 2 * max_line_size,
  // The longest reply is 470 MB, with a caution for each of 1,599 drops in each of 1,000 tables.
  limits: tasks.Limits { cpu: :per_slice(10s), memory: 2 << 30 },
}

pub fn handle_connection(edit connection: listener.Connection) {
  loop {
    connection.mark_idle()  // A shutdown doesn't wait for a connection that is between requests.
    line = connection.read_line(max_line_size)
    if line.trim().is_empty() { continue }

    match respond(line) {
      :more(text) => connection.send(text)
      :last(text) => return connection.send(text)
    }
  }
}

type Response = more(Text) | last(Text)

fn respond(line: [u8]) -> Response {
  // The command that's carried out is the one that was typed.
  claim before console.run(_, command, _) {
    any protocol.parse(parsed) returned request {
      parsed == line and request is :command(typed) and identical(typed, command)
    }
  }

  carry_out(protocol.parse(line)) catch e {
    match e {
      // The client may be speaking another protocol, so its later lines mustn't run as commands.
      Refusal(refusal) if refusal.code is :unknown => :last(reply.refused(refusal))
      Refusal(refusal) => :more(reply.refused(refusal))
      error.Error(failure) => {
        Log.line("can't save a change: {failure}")
        outcome = if failure.had_no_effect() { "wasn't" } else { "may or may not have been" }
        :last(reply.format("ERR down: that {outcome} recorded; see the server's log", []))
      }
    }
  }
}

fn carry_out(request: protocol.Request) -> Response {
  // A command's reply is the one from a change that the store has saved.
  claim if succeeds and request is :command(_) {
    any saved_state.Database<State>.change<Text>(_, _) returned saved {
      result is :more(text) and text == saved
    }
  }

  match request {
    :query(query) => :more(console.answer(database.state(), query))
    :command(command) => :more(
      database.change(rules.no_caller(), (state, tx) => console.run(edit state, command, tx.now))
    )
    :quit => :last(reply.ok("bye"))
  }
}

// The listener calls this whenever a connection ends, unless handle_connection returned normally.
pub fn send_goodbye(socket: net.Conn, reason: listener.EndReason) {
  status = match reason {
    :full => "ERR down: the server is full"
    :too_long => "ERR limit: a line can have {max_line_size} bytes"
    :draining | :idle | :stopped(_) | :closed | :aborted => return
  }

  _ = Net.write(socket, reply.format(status, []))
}
