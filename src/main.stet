// rehearsal --port N [--data DIR]
//
// A console that rehearses changes to tables, and keeps a checklist for each. README.md lists the
// commands.
import cli
import net
import system
import tasks
import server/listener
import server/saved_state
import ./state { database }
import ./talk

// Nothing changes what's saved but a line that a client sends.
claim never uses saved_state.Database.change except [talk.respond]

data Options is cli.Cli {
  port: net.Port,   // where to listen, on this machine only
  data: cli.File?,  // the folder for what the console records (data by default)
}

fn listen(port: net.Port) {
  has_listened = listener.serve(
    "127.0.0.1",
    port,
    talk.options,
    bound => Console.line("listening on 127.0.0.1:{bound}"),
    connection => talk.handle_connection(edit connection),
    talk.send_goodbye,
  )
  if not has_listened { tasks.quit(1) }
}

fn main() {
  system.private_file_modes()  // so that this machine's other users can't read what it saves
  options = cli.read<Options>("rehearsal")
  folder: Path = options.data?.path() else "data"
  with saved_state.Store = database.open_in(folder) {
    database.upkeep().run(() => listen(options.port))
  }
}
