// Parses a line into a request, and checks the range of each value in it.
import ./channel { Channel, Color, LaunchPower, Name, Rate, RequiredMargin }
import ./route { BendLoss, Gain, Side, Work }
import ./units { Db }

pub type Request = act(Action) | show(Listing)

pub type Action = add(Channel) | drop(Name) | work(Side, Work) | undo | begin(Side) | end

pub type Listing =
  | latest
  | status
  | alarms
  | events(after: Int)
  | report
  | channels
  | spans(Side)
  | amps(Side)
  | receivers(Side)
  | help

pub table Verb | usage: Str {
  add          | "add NAME COLOR(1..48) 100g|200g|400g [MARGIN(0..30) [POWER(-20..20)]]"
  drop         | "drop NAME"
  cut          | "cut main|spare SPAN"
  splice       | "splice main|spare SPAN"
  bend         | "bend main|spare SPAN LOSS(0..40)"
  gain         | "gain main|spare AMP GAIN(0..35)"
  undo         | "undo"
  latest       | "latest"
  begin        | "begin main|spare"
  end          | "end"
  status       | "status"
  alarms       | "alarms"
  events       | "events [AFTER]"
  report       | "report"
  channels     | "channels"
  spans        | "spans main|spare"
  amps         | "amps main|spare"
  receivers    | "receivers main|spare"
  help         | "help"
}

pub type ParseError = not_a_command | bad_arguments(Verb)

pub fn parse(line: [u8]) -> Request fails ParseError {
  text = (line.utf8() else fail ParseError.not_a_command).lower_ascii()
  words = text.words().list()
  first = words.first() else fail ParseError.not_a_command
  verb = Verb.from_name(first) else fail ParseError.not_a_command
  parse_arguments(verb, words[1..]) else fail ParseError.bad_arguments(verb)
}

fn parse_arguments(verb: Verb, arguments: [Str]) -> Request? {
  if parse_action(verb, arguments) is some(action) { return :act(action) }
  :show(try parse_listing(verb, arguments))
}

fn parse_action(verb: Verb, arguments: [Str]) -> Action? {
  match (verb, arguments) {
    (:add, _) => :add(try parse_channel(arguments))
    (:drop, [name]) => :drop(try Name.of(name))
    (:cut, [side, span]) => :work(try Side.from_name(side), :cut(try number(span)))
    (:splice, [side, span]) => :work(try Side.from_name(side), :splice(try number(span)))
    (:bend, [side, span, loss]) =>
      :work(try Side.from_name(side), :bend(try number(span), try BendLoss.of(try Db.read(loss))))
    (:gain, [side, amp, gain]) =>
      :work(try Side.from_name(side), :gain(try number(amp), try Gain.of(try Db.read(gain))))
    (:undo, []) => :undo
    (:begin, [side]) => :begin(try Side.from_name(side))
    (:end, []) => :end
    else => none
  }
}

fn parse_listing(verb: Verb, arguments: [Str]) -> Listing? {
  match (verb, arguments) {
    (:latest, []) => :latest
    (:status, []) => :status
    (:alarms, []) => :alarms
    (:events, []) => :events(0)
    (:events, [after]) => :events(try number(after))
    (:report, []) => :report
    (:channels, []) => :channels
    (:spans, [side]) => :spans(try Side.from_name(side))
    (:amps, [side]) => :amps(try Side.from_name(side))
    (:receivers, [side]) => :receivers(try Side.from_name(side))
    (:help, []) => :help
    else => none
  }
}

fn parse_channel(arguments: [Str]) -> Channel? {
  [name, color, label, ..] = arguments else return none
  if arguments.size > 5 { return none }

  var parsed = Channel {
    name: try Name.of(name),
    color: try Color.of(try number(color)),
    rate: try Rate.all.first_where(rate => rate.label == label),
  }

  if arguments.get(3) is some(margin) {
    parsed.required_margin = try RequiredMargin.of(try Db.read(margin))
  }

  if arguments.get(4) is some(power) { parsed.power = try LaunchPower.of(try Db.read(power)) }
  parsed
}

fn number(word: Str) -> Int? { word.parse_digits(10) }
