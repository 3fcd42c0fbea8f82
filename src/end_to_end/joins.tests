// Tests what the command does about joins. It refuses one that's there today, or that one repair
// would make. Those that take several repairs get a warning, and are kept out of the plan.
import server/scenarios { run_command }
import ../main { refused, with_tool }
import ../sample_farms { home_farm }

test "an open switch between two earths gets the farm refused" with scenarios {
  with_tool(() => {
    input = home_farm + """
      energizer solar hut peg curve=open:8500,500:6000,100:2100
      stake peg ohms=30/90
      switch tie rod peg open
      """

    expect run_command("-", input: input)
      == refused("energizers main and solar are joined through switch tie")
  })
}
