// matrix-short-finder: tests keyboard matrices on a factory fixture.
import cli

// Tests keyboard matrices on a factory fixture.
data Options is cli.Cli {}

fn main() -> u8 {
  _ = cli.read<Options>("matrix-short-finder") catch e { return cli.report(e) }
  0
}
