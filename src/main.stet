// funnel FILE STEP... --within LIMIT
//
// Reads the command line and the file, and prints the report.
import cli
import io
import system
import tzdata
import unicode
import zone
import ./attempts { Funnel, StepNames, TimeLimit }
import ./cohorts { CohortRules }
import ./input
import ./input/layout { Field, InputError, Layout }
import ./render
import ./report { Refusal, Request }
import ./timestamps
import ./warnings

// --help gives each layer's bound, so a Size would add "at least 0".
type DetourCount = Int where it >= 1

// Shows how far new users get through an ordered series of steps. FILE has a row for each action,
// and is - for standard input. Each STEP is an action's name.
data Options {
  file: cli.FileOrDash,
  steps: StepNames,
  within: TimeLimit,         // the time allowed from the first step to the last, such as 7d or 36h
  other_ways: List<Text>,    // let ACTION do STEP too, as in created_project=used_template
  as_of: Text?,              // report as of this time, instead of the time of the file's latest row
  detours: DetourCount = 5,  // how many detours to list at each step
  // never list ACTION as a detour. A final * stands for any ending, as in 'email_*',
  // where the quotes keep a shell from expanding it
  ignored: List<Text>,
  signup: Text?,  // the action that dates a signup, instead of the first row with the account's ID
  signed_out: List<Text>,  // an account ID, such as 0, that means nobody is signed in
  zone: Text = "UTC",  // the time zone, such as Europe/Paris, for weeks and times with no offset
  time_column: Text?,  // the column that says when an action happened
  event_column: Text?,  // the column with the action's name
  account_column: Text?,  // the column with the signed-in user's ID
  device_column: Text?,  // the column with the browser's or device's anonymous ID
  source_column: Text?,  // the column that says where the person came from
}

Options is cli.Cli {
  file as "FILE"
  steps as "STEP"
  within as "--within LIMIT"
  other_ways as "--or STEP=ACTION"
  as_of as "--as-of TIME"
  ignored as "--ignore ACTION"
  signup as "--signup ACTION"
  signed_out as "--signed-out ID"
  zone as "--zone NAME"
}

data BadOption { message: Text }

fn Options.column(self, field: Field) -> Text? {
  match field {
    :time => @time_column
    :event => @event_column
    :account => @account_column
    :device => @device_column
    :source => @source_column
  }
}

fn Options.layout(self) -> Layout {
  local_zone = tzdata.load(@zone)
    else fail BadOption { message: "--zone must be a name such as Europe/Paris" }
  columns = Map.of_pairs(Field.all.filter_map(field => (field, try @column(field))))
  Layout { columns, local_zone, signed_out: Set.of(@signed_out.map(id => "{unicode.trim(id)}")) }
}

fn Options.funnel(self) -> Funnel {
  if @steps.any(step => step.is_blank()) { fail BadOption { message: "a STEP can't be blank" } }
  var funnel = Funnel(@steps, @within)
  for given in @other_ways {
    (step, some(action)) = given.cut('=') else fail bad_way(given, "must be STEP=ACTION")
    if action.is_blank() { fail bad_way(given, "has a blank ACTION") }
    if not @steps.has(step) {
      fail bad_way(given, "has a STEP that isn't one of the steps")
    }

    funnel.add_way(step, action)
  }

  funnel
}

fn bad_way(given: Str, problem: Str) -> BadOption {
  BadOption { message: "--or \"{given}\" {problem}" }
}

fn Options.request(self, local_zone: zone.Zone) -> Request {
  var request = Request {
    funnel: @funnel(),
    cohort_rules: CohortRules { signup_action: @signup, local_zone },
    ignored: @ignored,
  }

  if @ignored.any(pattern => pattern.is_blank()) {
    fail BadOption { message: "--ignore can't have a blank ACTION" }
  }

  if @as_of is some(text) {
    request.as_of = timestamps.parse(text, local_zone)
      else fail BadOption { message: "--as-of must be a time such as 2026-03-02T09:30:00Z" }
  }

  request
}

data Output { text: Text, warnings: List<Text> }

fn run(options: Options) -> Output {
  layout = options.layout()
  request = options.request(layout.local_zone)
  contents = input.parse(io.reader_or_stdin(options.file.path()).read_all(), layout)
  about_file = warnings.about_file(contents, request)
  numbers = report.build(take contents.actions, request, Clock.now())
  Output {
    text: render.text(numbers, layout.local_zone, options.detours),
    warnings: (about_file + numbers.warnings).map(warning => warning.message(layout.local_zone)),
  }
}

// Prints the message on standard error, with any control characters escaped, and returns the code.
fn exit_with(exit_code: u8, message: Str) -> u8 {
  io.report(exit_code, "funnel: {system.unquoted_line(message)}")
}

fn main() -> u8 {
  options = cli.read<Options>("funnel") catch e { return cli.report(e) }
  output = run(options) catch e {
    return match e {
      InputError(problem) => exit_with(1, problem.message)
      Refusal(:no_rows) => exit_with(1, Refusal.no_rows.message)
      Refusal(:future_as_of) => exit_with(2, Refusal.future_as_of.message)
      BadOption(problem) => exit_with(2, problem.message)
      io.Error(problem) => exit_with(2, "{problem}")
    }
  }

  io.with_stdout(print => print(output.text)) catch e {
    return exit_with(3, "the output is incomplete: {e}")
  }

  // These come last, so that a long report doesn't scroll them away.
  for warning in output.warnings { Log.line("funnel: warning: {system.unquoted_line(warning)}") }
  0
}
