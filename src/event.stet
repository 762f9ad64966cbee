// Reads one line of input as an event.

pub type Node = coordinator | server(Text)

// A message's id, or none if it's too large to belong to any message.
pub type MessageId = Int?

// What an operator can do to a roll that exists.
pub type Control = skip(Text) | pause | resume | halt

pub type Event =
  | group(name: Text, servers: List<Text>)
  | restart(Text)
  | probe(Text)
  | tick
  | deliver(MessageId)
  | duplicate(MessageId)  // written `copy`
  | drop(MessageId)
  | crash(Node)
  | boot(Node)
  | cut(Text)
  | heal(Text)
  | show
  | roll(groups: List<Text>)
  | control(Control)
  | status
  | replace(Text)

// A case's name is the word that's reported.
pub type BadLine = missing | malformed

const max_name_bytes = 32

// Takes bytes and not text, since a line with too few fields is `missing` whatever they hold.
pub fn parse(line: [u8]) -> Event {
  fields = line.split(' ').list()
  if fields.any(field => field.is_empty()) { fail BadLine.malformed }

  operands = fields[1..]
  match fields[0] {
    "group" => parse_group(operands)
    "restart" => :restart(parse_name(only(operands)))
    "probe" => :probe(parse_name(only(operands)))
    "tick" if operands.is_empty() => :tick
    "deliver" => :deliver(parse_message_id(only(operands)))
    "copy" => :duplicate(parse_message_id(only(operands)))
    "drop" => :drop(parse_message_id(only(operands)))
    "crash" => :crash(parse_node(only(operands)))
    "boot" => :boot(parse_node(only(operands)))
    "cut" => :cut(parse_name(only(operands)))
    "heal" => :heal(parse_name(only(operands)))
    "show" if operands.is_empty() => :show
    "roll" => :roll(operands.map(operand => parse_name(operand)))
    "skip" => :control(:skip(parse_name(only(operands))))
    "pause" if operands.is_empty() => :control(:pause)
    "resume" if operands.is_empty() => :control(:resume)
    "halt" if operands.is_empty() => :control(:halt)
    "status" if operands.is_empty() => :status
    "replace" => :replace(parse_name(only(operands)))
    else => fail BadLine.malformed
  }
}

fn only(operands: [[u8]]) -> [u8] {
  match operands {
    [] => fail BadLine.missing
    [operand] => operand
    else => fail BadLine.malformed
  }
}

fn parse_group(operands: [[u8]]) -> Event {
  if operands.size < 2 { fail BadLine.missing }
  :group(parse_name(operands[0]), operands[1..].map(operand => parse_name(operand)))
}

fn parse_name(field: [u8]) -> Text {
  is_name = 1 <= field.size <= max_name_bytes and field.all(b => b is 'a'..='z' | '0'..='9' | '-')
  if not is_name { fail BadLine.malformed }
  field.utf8() else never
}

fn parse_node(field: [u8]) -> Node {
  if field == "C" { :coordinator } else { :server(parse_name(field)) }
}

fn parse_message_id(field: [u8]) -> MessageId {
  digits = field.strip_prefix("m") else fail BadLine.malformed
  if digits is not ['1'..='9', ..] or not digits.all(b => b.is_digit()) { fail BadLine.malformed }
  digits.to_int()
}
