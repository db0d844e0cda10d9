import ./runs_file { BadLine, header, parse }

const spaces: List<Char> = (
  " \t\n\u{b}\u{c}\r\u{85}\u{a0}\u{1680}\u{2000}\u{2003}\u{2007}\u{200a}"
    + "\u{2028}\u{2029}\u{202f}\u{205f}\u{3000}"
).char_list()

const invisibles: List<Char> = "\u{200b}\u{200e}\u{200f}\u{feff}".char_list()

// What pasting may put before a character of a name, or after its last. A space can only go beside
// another, or at an end.
data Pasted { at: u8, pick: u8, is_space: Bool }
data Spelling { name: u8, gap: u8, pasted: List<Pasted>, is_curly: Bool, is_shouted: Bool }

// These are different names. The empty one is no name at all.
const plain_names: List<Text> = ["Ann Lee", "AnnLee", "O'Neil", "ONeil", "Zoë O'Neil Lee", ""]

fn Spelling.plain(self) -> Text { plain_names[Int(@name) % plain_names.size] }

fn Spelling.shown(self) -> Text {
  name = if @is_shouted { unicode.upper(@plain()) } else { @plain() }
  if @is_curly { name.replace("'", "’") } else { name }
}

fn Spelling.written(self) -> Text {
  chars = @shown().char_list()
  var text = ""
  for at in 0..=chars.size {
    for extra in @pasted.filter(extra => Int(extra.at) % (chars.size + 1) == at) {
      is_gap = at == 0 or at == chars.size or chars[at] == ' ' or chars[at - 1] == ' '
      choices = if extra.is_space and is_gap { spaces } else { invisibles }
      text.push_char(choices[Int(extra.pick) % choices.size])
    }

    next = chars.get(at) else break
    text.push_char(if next == ' ' { spaces[Int(@gap) % spaces.size] } else { next })
  }

  text
}

test "names are one just if they read alike, and the first is shown cleanly" (
  first: Spelling,
  second: Spelling,
  is_run: Bool,
) {
  var text: Text = header
  for spelling in [first, second] {
    name = "\"{spelling.written()}\""
    text.add(if is_run { "Cy,{name},0,0,\n" } else { "{name},Park,0,0,\n" })
  }

  if first.plain().is_empty() or second.plain().is_empty() {
    expect parse(text) fails BadLine { problem: :blank_name, .. }
    return
  }

  members = parse(text)
  names = if is_run { members[0].runs.map(run => run.name) } else { members.map(one => one.name) }
  is_same = first.plain() == second.plain()
  expect names == if is_same { [first.shown()] } else { [first.shown(), second.shown()] }
}

test "ignoring case joins ß and ss, but not ı and I" {
  expect key_of("Weiß") == key_of("Weiss") and key_of("Yılmaz") != key_of("YILMAZ")
}
