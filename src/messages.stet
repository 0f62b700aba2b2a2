// What the command says on standard error.
import system

pub fn report(message: Str) { Log.line("cabins: {system.unquoted_line(message)}") }
