// Names come from the file, so they mustn't be able to start a line or steer the terminal. Each one
// that the comparison or the board prints goes through here, and its control characters become
// U+FFFD.
import printf
import unicode

// Ends each line with a line break.
pub fn of_lines(lines: [Text]) -> Text {
  lines.map(line => "{printf.replace_control_chars(line)}\n").join("")
}

// `format_table` replaces control characters itself. It leaves out the direction mark U+061C, which
// the other two functions replace.
pub fn of_table(rows: [List<Text>], alignments: [unicode.Align]) -> Text {
  unicode.format_table(rows, alignments)
}

const formula_signs: List<Text> = ["=", "+", "-", "@", "＝", "＋", "－", "＠"]

// Also keeps the name from running as a formula in a spreadsheet. Names are trimmed as they're
// read, so no space can come before the sign.
pub fn of_csv_cell(name: Str) -> Text {
  shown = printf.replace_control_chars(name)
  if formula_signs.any(sign => shown.starts_with(sign)) { "'{shown}" } else { shown }
}

expect of_lines(["a\u{1b}\u{61c}b"]) == "a\u{fffd}\u{fffd}b\n"
expect of_table([["a\u{1b}\u{61c}b"]], []) == "a\u{fffd}b\n"
expect of_csv_cell("=a\u{1b}\u{61c}b") == "'=a\u{fffd}\u{fffd}b"
