// Reads the command line. The spec fixes its messages and the order of its checks, so this doesn't
// use std/cli.
import system { Setting }
import ./numbers { Millis }
import ./picking { Workers }
import ./steps { Tries }
import ./watcher { Settings }

pub data Options { settings: Settings, ledger: Setting?, scenario: Setting }

pub type UsageError = bad_option(Text) | missing_value(Text) | missing_scenario

// What the options so far have set.
type Choices { settings: Settings = Settings {}, ledger: Setting? = none }

type Deadline = Int where 1 <= it <= 3_600_000

table Option | flag: Str {
  interval   | "--interval"
  workers    | "--workers"
  tries      | "--tries"
  deadline   | "--deadline"
  retry_wait | "--retry-wait"
  ledger     | "--ledger"
}

pub fn read(arguments: [Setting]) -> Options {
  var choices = Choices {}, at = 0
  while arguments.get(at) is some(argument) and is_option(argument) {
    option = find_option(argument) else fail UsageError.bad_option("{argument}")
    value = arguments.get(at + 1) else fail UsageError.missing_value("{argument}")
    choices = with_option(choices, option, value) else fail UsageError.bad_option("{argument}")
    at += 2
  }

  match arguments[at..] {
    [] => fail UsageError.missing_scenario
    [scenario] => Options { settings: choices.settings, ledger: choices.ledger, scenario }
    [_, extra, ..] => fail UsageError.bad_option("{extra}")
  }
}

fn is_option(argument: Str) -> Bool { argument.starts_with("-") and argument != "-" }

fn find_option(argument: Str) -> Option? {
  Option.all.first_where(option => option.flag == argument)
}

// Returns none if the value isn't one that the option allows.
fn with_option(take choices: Choices, option: Option, value: Setting) -> Choices? {
  number = numbers.parse(value)
  edit settings = choices.settings
  match option {
    :interval => settings.interval = Duration.from_ms(try Millis.of(try number))
    :workers => settings.workers = try Workers.of(try number)
    :tries => settings.tries = try Tries.of(try number)
    :deadline => settings.deadline = Duration.from_ms(try Deadline.of(try number))
    :retry_wait => settings.retry_wait = Duration.from_ms(try Millis.of(try number))
    :ledger if value.is_empty() => return none
    :ledger => choices.ledger = value
  }

  choices
}

pub fn UsageError.message(self) -> Text {
  match self {
    :bad_option(argument) => "bad option: {argument}"
    :missing_value(option) => "missing value: {option}"
    :missing_scenario => "missing scenario"
  }
}
