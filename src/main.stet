// liftgas FILE
//
// Reads a platform's description, and prints how to share its lift gas.
import cli
import io
import system
import ./cutback
import ./gain { weigh_gain }
import ./network { Network }
import ./platform
import ./report { no_plan_message, report }
import ./route { route_to }
import ./search
import ./today { todays_plan }

// Shares a platform's lift gas among its wells for the most oil.
data Options {
  file: cli.FileOrDash,  // the platform, as JSON, or - for standard input
}

Options is cli.Cli { file as "FILE" }

// It can read no clock and draw no random number, so a file always gives the same plan.
fn answer(source: [u8]) -> Text uses nothing {
  // The plan that's printed, or else the one that's passed up, is what the search found.
  claim before report(_, printed, passed_up, _, _) {
    any search.best_plan(_) returned best { best == (passed_up else printed) }
  }

  network = Network(platform.parse(source))
  decision = weigh_gain(network, search.best_plan(network))
  plan = decision.plan
  route = todays_plan(network).map(today => route_to(network, today, plan))
  report(network, plan, decision.passed_up, route, cutback.cutbacks(network, plan))
}

fn report_error(exit_code: u8, message: Str) -> u8 {
  io.report(exit_code, "liftgas: {system.unquoted_line(message)}")
}

fn main() -> u8 {
  options = cli.read<Options>("liftgas") catch e { return cli.report(e) }
  source = io.reader_or_stdin(options.file.path()).read_all() catch e {
    return report_error(2, "{e}")
  }

  text = answer(source) catch e {
    return match e {
      platform.Invalid(mistake) => report_error(1, mistake.message)
      search.NoPlan(failure) => report_error(4, no_plan_message(failure.platform))
    }
  }

  io.with_stdout(add => add(text)) catch e {
    return report_error(3, "the output is incomplete: {e.text()}")
  }

  0
}
