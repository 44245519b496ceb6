// What the command says on standard error.
import system

pub fn warn(problem: Str) { Log.line("quiet-load: {system.unquoted_line(problem)}") }
