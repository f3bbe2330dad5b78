// Runs the real main on a simulated machine.
import server/scenarios { CommandResult, run_command }
import ./example { ProfileJson }
import ./main

// The machine starts with the profile in profile.json.
pub fn with_profile(profile: ProfileJson, scene: fn()) {
  scenarios.run(main.main, autostart: false, files: [("profile.json", profile.text())], scene)
}

// Call this inside `with_profile`.
pub fn run(sales: [Text], options: Str = "") -> CommandResult {
  run_command("--profile profile.json {options}", input: sales.join(""))
}

// Each sale without an invoice has to be reported as unfixable.
pub fn expect_invoices(profile: ProfileJson, sales: [Text], invoices: [Text], options: Str = "") {
  with_profile(profile, () => {
    result = run(sales, options)
    expect result.stdout == invoices.join("")
    expect result.stderr.count("is unfixable") == sales.size - invoices.size
    expect result.exit_code == if sales.size == invoices.size { 0 } else { 1 }
  })
}
