// Runs the real main on a simulated machine, for the tests of whole commands.
import server/scenarios { CommandResult, run_command }
import ./main as command

// This is on the disk as the file `log` when each test begins.
pub const log = """
  team,striker,non_striker,runs,extras,call,dismissed
  Owls,Ann,Bea,4,0,,
  Owls,Ann,Bea,0,1,wide,Ann
  Owls,Cat,Bea,1,0,,
  Owls,Bea,Cat,0,2,leg-bye,
  Owls,Bea,Cat,6,1,no-ball,
  Owls,Bea,Cat,0,0,,Bea
  Owls,Dot,Cat,2,0,,
  Owls,Dot,Cat,0,0,,
  Foxes,Eve,Fay,0,0,,Eve
  Foxes,Gil,Fay,6,0,,
  Foxes,Gil,Fay,6,0,,
  Foxes,Gil,Fay,6,0,,
  """

pub const log_with_bowlers = """
  team,striker,non_striker,runs,extras,call,dismissed,bowler,how,fielder
  Owls,Ann,Bea,0,0,,,Kim,,
  Owls,Ann,Bea,0,2,leg-bye,,Kim,,
  Owls,Ann,Bea,0,0,,Ann,Kim,caught,Kim
  Owls,Cat,Bea,0,0,,,Kim,,
  Owls,Cat,Bea,0,0,,,Kim,,
  Owls,Cat,Bea,0,4,bye,,Kim,,
  Owls,Bea,Cat,6,1,no-ball,,Lee,,
  Owls,Bea,Cat,4,0,,,Lee,,
  Owls,Bea,Cat,0,1,wide,Bea,Lee,stumped,Joy
  Owls,Dee,Cat,1,0,,Cat,Lee,run-out,Kim
  """

pub fn with_tool(scene: fn()) {
  scenarios.run(command.main, autostart: false, files: [("log", log)], scene)
}

// Returns the picture from a command that has to succeed, with no message.
pub fn printed(options: Str, input: Str) -> Text {
  ended = run_command(options, input)
  expect ended == CommandResult { stdout: ended.stdout }
  ended.stdout
}

pub fn refused(exit_code: u8, message: Str) -> CommandResult {
  CommandResult { exit_code, stderr: "innings: {message}\n" }
}
