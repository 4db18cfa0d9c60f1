// What the user is told on standard error.
import system

// The ways that a command can fail. Each one holds the message for the user.
pub type Failure = cannot_start(Text) | cannot_write(Text)

pub fn print_error(message: Str) { Log.line("chargerun: {system.unquoted_line(message)}") }
