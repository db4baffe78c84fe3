// Parses a line from a member of staff into a request. README.md describes the commands.
import ./refusal { Refusal }
import ./units { Lux, Name }

pub type Request = command(Command) | query(Query)

pub type Command = | add_room(name: Name, maximum: Lux)

pub type Query = | rooms

table usage(verb: Str) -> Str? {
  "ROOM"  => "ROOM name maximum-lux"
  "ROOMS" => "ROOMS"
  else    => none
}

pub fn parse(line: [u8]) -> Request {
  text = line.utf8() else fail Refusal.unknown_command
  match text.words().list()[..] {
    ["ROOM", name, maximum] => :command(:add_room(parse_name(name), parse_lux(maximum)))
    ["ROOMS"] => :query(:rooms)
    [verb, ..] if usage(verb) is some(form) => fail Refusal.usage(form)
    else => fail Refusal.unknown_command
  }
}

fn parse_name(word: Str) -> Name {
  Name.of(word) else fail Refusal.invalid("a name of up to 64 letters, digits, dots and dashes")
}

fn parse_number(word: Str) -> Int {
  word.parse_digits(10) else fail Refusal.invalid("a whole number")
}

fn parse_lux(word: Str) -> Lux {
  Lux.of(parse_number(word)) else fail Refusal.invalid("0 to 200000 lux")
}
