// --help ends the program on the spot, so this can't call main as main.tests does.
import server/scenarios
import ./main as program

test "--help tells of --book, and a wrong option exits with 2" with scenarios {
  scenarios.run(program.main, autostart: false, () => {
    help = scenarios.run_command("--help")
    expect help.exit_code == 0 and help.stdout.contains("--book PATH")
    bogus = scenarios.run_command("--bogus")
    expect bogus.exit_code == 2 and bogus.stderr.contains("unknown option --bogus")
    expect scenarios.run_command("--book").exit_code == 2
  })
}
