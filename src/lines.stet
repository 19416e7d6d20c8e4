// What the plan and the list of wagons have in common: a line is a row of words, and # begins a
// comment.
import ./motion { PerMille }

// `line` is none for a mistake in the file as a whole.
pub data Mistake { line: Int?, message: Text }

pub type Line { pub readonly number: Int, pub readonly text: Str, words: List<Str>, at: Size }

pub fn of(number: Int, text: Str) -> Line {
  (content, comment) = text.cut('#')
  line = Line { number, text, words: content.words().list(), at: 0 }

  // The comment would hide what was meant as the next line.
  if (comment else "").trim_end().has('\r') {
    fail line.mistake("a line can't end in CR alone, so save the file with LF or CR LF")
  }

  line
}

// The lines that have anything on them, even if it's only a comment.
pub fn split(text: Str) -> List<Line> {
  var found = List<Line>()
  for index, line in text.trim_prefix("\u{feff}").lines() {
    if not line.trim().is_empty() { found.push(of(index + 1, line)) }
  }

  found
}

pub fn Line.mistake(self, message: Str) -> Mistake { Mistake { line: @number, message } }

pub fn Line.is_done(self) -> Bool { @at == @words.size }

pub fn Line.finish(self) {
  if @words.get(@at) is some(extra) { fail @mistake("didn't expect '{extra}'") }
}

// Passes over the next word, if it's this one.
pub fn Line.eat(edit self, keyword: Str) -> Bool {
  if @words.get(@at) != keyword { return false }
  @at += 1
  true
}

pub fn Line.keyword(edit self, keyword: Str) {
  if not @eat(keyword) { fail @expected("'{keyword}'") }
}

pub fn Line.name(edit self) -> Text {
  word = @words.get(@at) else fail @expected("a name")

  // Names are shown on a terminal.
  if word.char_list().any(c => c.is_unsafe_to_print()) {
    fail @mistake("a name can't have a control character")
  }

  @at += 1
  word
}

pub fn Line.whole(edit self, low: Int, high: Int, unit: Str) -> Int {
  if @words.get(@at)?.to_int() is some(number) and low <= number <= high {
    @at += 1
    return number
  }

  fail @expected("a whole number from {low} to {high} ({unit})")
}

pub fn Line.per_mille(edit self, low: PerMille, high: PerMille) -> PerMille {
  if @words.get(@at) is some(word) and PerMille.read(word) is some(share) and low <= share <= high {
    @at += 1
    return share
  }

  fail @expected("a number from {low} to {high} in steps of 0.1 (per mille)")
}

pub fn Line.expected(self, wanted: Str) -> Mistake {
  word = @words.get(@at) else return @mistake("expected {wanted} at the end of the line")
  @mistake("expected {wanted}, but found '{word}'")
}

test "a number that's in range is read exactly, or is told what else it has to be" (drawn: u16) {
  hundredths = Int(drawn) % 20_001
  var line = of(1, "{hundredths / 100}.{(hundredths % 100).zero_pad(2)}")
  share = line.per_mille(0, 200) catch e {
    expect hundredths % 10 != 0 and e.message.contains("in steps of 0.1")
    return
  }

  expect 10 * share.units == hundredths
}
