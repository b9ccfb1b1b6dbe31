// One line of a river's description, such as `user Dubbo: at Weir, rank 1, takes up to 60`. It has
// a keyword, a name, and details that each begin with a label.
import unicode
import ./ratio
import ./river { Amount, Share, GateStep }

// Something wrong in a description, in words for its author.
pub data Mistake { message: Text }

pub fn mistake(message: Str) -> Mistake { Mistake { message } }

pub type Statement { pub readonly keyword: Text, pub readonly name: Text, unread: List<Text> }

fn single_spaced(text: Str) -> Text { unicode.words(text).join(" ") }

fn is_line_break(c: Char) -> Bool { c is '\n'..='\r' | '\u{85}' | '\u{2028}' | '\u{2029}' }

// Returns none for a blank line or a comment.
pub fn parse(line: Str) -> Statement? {
  // An editor may show this as two lines, and a comment in the first would hide the second.
  if unicode.trim(line).char_list().any(c => is_line_break(c)) {
    fail mistake("there's a line break inside this line. End each line with LF or CR LF")
  }

  text = single_spaced(line)
  if text.is_empty() or text.starts_with("#") { return none }

  // If # began a comment anywhere, "to Weir #2, loses 5%" would silently lose its loss.
  if text.has('#') {
    fail mistake("# may only begin a comment, on a line of its own")
  }

  if text.char_list().any(c => c.is_unsafe_to_print()) {
    fail mistake("there's a control character in this line")
  }

  (head, details) = text.cut(':')
  (keyword, some(name)) = head.trim().cut(' ')
    else fail mistake("expected a keyword and a name, as in \"dam Burrendong\"")
  if name.has(',') {
    fail mistake("expected a colon after the name, which can't have a comma")
  }

  unread = (details else "").split(',').map(part => single_spaced(part))
  if unread.any(part => starts_with_digit(part)) {
    fail mistake("write numbers without commas, as in 1500 or 2.5")
  }

  Statement { keyword, name, unread: unread.filter(part => not part.is_empty()) }
}

fn starts_with_digit(text: Str) -> Bool { text.get(0) is some(first) and first.is_digit() }

// Takes out the detail that has this label, and returns what follows the label.
pub fn Statement.optional(edit self, label: Str) -> Text? {
  if @unread.has(label) { fail mistake("the value after \"{label}\" is missing") }

  start = "{label} "
  detail = @unread.remove(try @unread.find_where(each => each.starts_with(start)))
  if @unread.any(each => each.starts_with(start)) { fail mistake("\"{label}\" is given twice") }
  detail.trim_prefix(start)
}

pub fn Statement.required(edit self, label: Str) -> Text {
  @optional(label) else fail mistake("this {@keyword} needs \"{label} …\"")
}

// Fails if a detail was never asked for, so that a misspelled one isn't ignored.
pub fn Statement.finish(self) {
  if @unread.first() is some(detail) {
    fail mistake("\"{detail}\" isn't something that this {@keyword} can have")
  }
}

pub fn amount(text: Str) -> Amount {
  ratio.parse_decimal(text)
    else fail mistake("expected an amount such as 1500 or 2.5, not \"{text}\"")
}

pub fn gate_step(text: Str) -> GateStep {
  GateStep.of(amount(text)) else fail mistake("expected a step above zero, not \"{text}\"")
}

fn parse_percentage(text: Str) -> Share? {
  number = try ratio.parse_decimal((try text.strip_suffix("%")).trim())
  Share.of(number.over(ratio.whole(100)))
}

pub fn percentage(text: Str) -> Share {
  parse_percentage(text) else fail mistake("expected a percentage from 0% to 100%, not \"{text}\"")
}

pub fn rank(text: Str) -> Int {
  if text.parse_digits(10) is some(number) and number >= 1 { return number }
  fail mistake("expected a rank such as 1 or 2, not \"{text}\"")
}
