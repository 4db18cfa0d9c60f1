// What the user is told on standard error.
import system

pub fn print_error(message: Str) { Log.line("chargerun: {system.unquoted_line(message)}") }
