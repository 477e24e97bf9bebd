// twice: keys a stack of paper forms twice, and compares the two passes.
import cli
import io
import ./batch
import ./form { Form }

// Keys a stack of paper forms twice, and compares the two passes. BATCH is a folder.
type Command =
  | new(batch: cli.File, field: List<Text>)  // start a batch, naming the form's boxes from the top

Command is cli.Cli

fn run(command: Command) {
  match command {
    :new(folder, names) => batch.create(folder.path(), Form.new(names))
  }
}

fn main() -> u8 {
  command = cli.read<Command>("twice") catch e { return cli.report(e) }
  run(command) catch e { return io.report(1, "twice: {e}") }
  0
}
