// These tests run the real main on a simulated machine.
import server/scenarios { run_command }
import ./households

test "made-up customers are valid, and a seed repeats them" with scenarios {
  scenarios.run(main, autostart: false, () => {
    file = run_command("demo-customers --households 30").stdout
    expect households.group(households.parse_customers(file)).size == 30
    expect run_command("demo-customers --households 30").stdout == file
    expect run_command("demo-customers --households 30 --seed 2").stdout != file
  })
}
