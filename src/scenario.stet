// Reads a scenario file into the replies that the outside will give.
import ./grammar
import ./numbers { Millis }
import ./outside { Outside }
import ./reports { Listing, Sighting }

pub type Reply<T> = after(Duration, T) | silent

// What a parse or a publish line is matched by.
pub data Subject { folder: Text, name: Text, sighting: Sighting }

// Each queue has its replies in the order of their lines.
pub data Scenario {
  scans: Map<Text, Deque<Reply<Outside.scan>>> = Map(),
  parses: Map<Subject, Deque<Reply<Outside.parse>>> = Map(),
  publishes: Map<Subject, Deque<Reply<Outside.publish>>> = Map(),
  stop_after: Duration? = none,
}

pub data Malformed { line_number: Int }

type Line =
  | scan(Text, Reply<Outside.scan>)
  | parse(Subject, Reply<Outside.parse>)
  | publish(Subject, Reply<Outside.publish>)
  | stop(Duration)
  | ignored

pub fn read(contents: [u8]) -> Scenario {
  var scenario = Scenario {}, line_number = 0
  for bytes in contents.split('\n') {
    line_number += 1
    line = parse_line(bytes) else fail Malformed { line_number }
    match take line {
      :scan(folder, reply) => scenario.scans.get_or_insert(folder, Deque()).push_back(reply)
      :parse(subject, reply) => scenario.parses.get_or_insert(subject, Deque()).push_back(reply)
      :publish(subject, reply) =>
        scenario.publishes.get_or_insert(subject, Deque()).push_back(reply)
      :stop(delay) => {
        if scenario.stop_after is not none { fail Malformed { line_number } }
        scenario.stop_after = delay
      }
      :ignored => {}
    }
  }

  scenario
}

fn parse_line(bytes: [u8]) -> Line? {
  if not bytes.is_ascii() or bytes.has('\r') { return none }
  if bytes.is_empty() or bytes.starts_with("#") { return :ignored }

  // A stray space makes an empty field, which no rule below accepts.
  text = bytes.utf8() else panic("ASCII is UTF-8")
  fields = text.split(' ').list()
  match fields {
    ["scan", folder, ms, ..] =>
      :scan(try grammar.parse_name(folder), try scan_reply(try parse_delay(ms), fields[3..]))
    ["parse", folder, name, sighting, ms, ..] => :parse(
      try parse_subject(folder, name, sighting),
      try parse_reply(try parse_delay(ms), fields[5..]),
    )
    ["publish", folder, name, sighting, ms, ending] => :publish(
      try parse_subject(folder, name, sighting),
      try publish_reply(try parse_delay(ms), ending),
    )
    ["stop", ms] => :stop(try parse_delay(ms))
    else => none
  }
}

fn scan_reply(delay: Duration, ending: [Str]) -> Reply<Outside.scan>? {
  match ending {
    ["ok", ..] => :after(delay, :listed(try parse_listing(ending[1..])))
    ["fail"] => :after(delay, :failed)
    ["silent"] => :silent
    else => none
  }
}

fn parse_reply(delay: Duration, ending: [Str]) -> Reply<Outside.parse>? {
  match ending {
    ["ok", player, grade] => :after(delay, :parsed(try grammar.parse_report(player, grade)))
    ["bad"] => :after(delay, :bad)
    ["fail"] => :after(delay, :failed)
    ["silent"] => :silent
    else => none
  }
}

fn publish_reply(delay: Duration, ending: Str) -> Reply<Outside.publish>? {
  match ending {
    "ok" => :after(delay, :published)
    "fail" => :after(delay, :failed)
    "silent" => :silent
    else => none
  }
}

fn parse_listing(fields: [Str]) -> Listing? {
  var listing = Listing()
  for field in fields {
    (name, sighting) = field.cut('=')
    if listing.has(name) { return none }
    listing[try grammar.parse_name(name)] = try grammar.parse_sighting(try sighting)
  }

  listing
}

fn parse_subject(folder: Str, name: Str, sighting: Str) -> Subject? {
  Subject {
    folder: try grammar.parse_name(folder),
    name: try grammar.parse_name(name),
    sighting: try grammar.parse_sighting(sighting),
  }
}

fn parse_delay(text: Str) -> Duration? { Duration.from_ms(try Millis.of(try numbers.parse(text))) }
