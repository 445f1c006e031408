// Runs the real main on a simulated machine.
import json
import server/scenarios { CommandResult, run_command }
import ../house { House }
import ../main as program

// The machine has two files, named "house" and "tariff".
pub fn with_files(house_file: Str, tariff_file: Str, scene: fn()) {
  scenarios.run(
    program.main,
    autostart: false,
    files: [("house", house_file), ("tariff", tariff_file)],
    scene,
  )
}

// Runs the command on a house, with `--tariff` if there are prices.
pub fn run_on(home: House, options: Str = "", prices: Str? = none) -> CommandResult {
  files = if prices is none { "house" } else { "house --tariff tariff" }
  var run = CommandResult {}
  with_files(json.encode(home), prices else "", () => { run = run_command("{files} {options}") })
  run
}

pub fn refusal(exit_code: u8, message: Str, stdout: Str = "") -> CommandResult {
  CommandResult { exit_code, stdout, stderr: "clampmeter: {message}\n" }
}

pub fn no_main_clamp(phase: Str, stdout: Str = "") -> CommandResult {
  message = "no totals, as no main clamp was matched to {phase}. "
    + "Check that clamp, and that a circuit on that phase is listed"
  refusal(1, message, stdout)
}
