// legs: plans the legs of an orienteering course.
import cli

// Finds the fastest route and the likely time for each leg of an orienteering course.
data Options {}

Options is cli.Cli

fn main() -> u8 {
  _ = cli.read<Options>("legs") catch e { return cli.report(e) }
  0
}
