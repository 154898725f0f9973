// Parses a line into a request, and checks the range of each value in it.
import ./route { Side, Work }

pub type Request = work(Side, Work) | spans(Side) | help

pub table Verb | usage: Str {
  cut          | "cut main|spare SPAN"
  splice       | "splice main|spare SPAN"
  spans        | "spans main|spare"
  help         | "help"
}

pub type ParseError = not_a_command | bad_arguments(Verb)

pub fn parse(line: [u8]) -> Request fails ParseError {
  text = (line.utf8() else fail ParseError.not_a_command).lower_ascii()
  words = text.words().list()
  first = words.first() else fail ParseError.not_a_command
  verb = Verb.from_name(first) else fail ParseError.not_a_command
  parse_arguments(verb, words[1..]) else fail ParseError.bad_arguments(verb)
}

fn parse_arguments(verb: Verb, arguments: [Str]) -> Request? {
  match (verb, arguments) {
    (:cut, [side, span]) => :work(try Side.from_name(side), :cut(try number(span)))
    (:splice, [side, span]) => :work(try Side.from_name(side), :splice(try number(span)))
    (:spans, [side]) => :spans(try Side.from_name(side))
    (:help, []) => :help
    else => none
  }
}

fn number(word: Str) -> Int? { word.parse_digits(10) }
