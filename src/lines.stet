// What map files and course files have in common: numbered lines, comments and mistakes.

pub data Line { number: Int, text: Str }

// `line` is none if the mistake is that something is missing from the file.
pub data Mistake { line: Int?, message: Text }

pub fn Line.mistake(self, message: Str) -> Mistake { Mistake { line: @number, message } }

// The lines that say something, without comments or the space around them. A comment begins with a
// semicolon, since # is a cliff.
pub fn significant(text: Str) -> List<Line> {
  var found = List<Line>()
  for index, line in text.lines() {
    (content, _) = line.cut(';')
    if not content.is_blank() { found.push(Line { number: index + 1, text: content.trim() }) }
  }

  found
}
