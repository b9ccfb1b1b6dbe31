// Writes the report for a description, and reads its parts and its figures back.
import ../comparison
import ../description
import ../gates
import ../plan
import ../ratio { Ratio }
import ../report { Precision }

pub fn written(text: Str, precision: Precision) -> Text {
  described = description.read(text)
  answer = plan.make(described)
  advice = gates.advise(described, answer)
  report.write(described, answer, advice, comparison.make(described, answer), precision)
}

// Returns all of the lines above the first table.
pub fn opening(text: Str, precision: Precision = :rounded) -> Text {
  written(text, precision).cut_text("\n\n").0
}

// Returns just the opening lines that are about the river as it's described, with its licences.
pub fn answer_lines(text: Str, precision: Precision = :rounded) -> Text {
  opening(text, precision).cut_text("\nWithout licences").0
}

// Splits the exact report at its blank lines.
pub fn sections(text: Str) -> List<Text> {
  written(text, :exact).split_text("\n\n").map(part => part.trim_end())
}

// Returns the rows of a table, without its title and headings, as lists of words.
pub fn rows_of(report: [Text], title: Str) -> List<List<Text>> {
  found = report.first_where(part => part.starts_with(title)) else return []
  found.lines()[2..].map(row => row.words().map(word => "{word}"))
}

pub fn number(figure: Str) -> Ratio {
  digits = figure.replace(",", "")
  (top, bottom) = digits.cut('/')
  whole = ratio.parse_decimal(top) else panic("a figure is a number")
  whole.over(ratio.parse_decimal(bottom else "1") else panic("a fraction has a denominator"))
}

pub fn number_after(text: Str, words: Str) -> Ratio? {
  number((try text.cut_text(words).1).cut(' ').0)
}

// Reads the release after these words. If it's only given roughly, that's the fraction.
pub fn release_after(text: Str, words: Str) -> Ratio? {
  rest = try text.cut_text(words).1
  if rest.starts_with("about ") { return number((try rest.cut_text("(exactly ").1).cut(')').0) }

  expect not rest.cut(' ').0.contains("/")
  number_after(text, words)
}

pub fn printed_fraction(row: Str) -> Ratio { number(row.cut_last(' ').1 else "") }

pub fn printed_release(report: [Text]) -> Ratio { printed_fraction(report[1].lines()[1]) }
