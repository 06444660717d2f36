// A model of a viewer that orders a line by Unicode's bidirectional algorithm (UAX #9), whose rules
// the comments cite. It leaves out embeddings, paired brackets, and signs such as + and % beside a
// number. It knows a letter's direction by its script, which the package doesn't use.
import unicode { Script }

// How a viewer picks a line's direction. Unicode says to skip isolates, but not every viewer does.
pub type Viewer = left_to_right | first_letter | first_letter_outside_isolates

// In Unicode's terms, these are L, R, AL, EN, AN, CS, NSM and the neutrals.
type Class = left | right | arabic | digit | arabic_digit | separator | accent | neutral

// One character, or a whole isolate that's already in order.
data Piece { text: Text, class: Class }

const scripts_like_arabic: List<Script> = [:arabic, :hanifi_rohingya, :sogdian, :syriac, :thaana]

const scripts_like_hebrew: List<Script> = [
  :adlam,
  :avestan,
  :chorasmian,
  :cypriot,
  :elymaic,
  :garay,
  :hatran,
  :hebrew,
  :imperial_aramaic,
  :inscriptional_pahlavi,
  :inscriptional_parthian,
  :kharoshthi,
  :lydian,
  :mandaic,
  :manichaean,
  :mende_kikakui,
  :meroitic_cursive,
  :meroitic_hieroglyphs,
  :nabataean,
  :nko,
  :old_hungarian,
  :old_north_arabian,
  :old_sogdian,
  :old_south_arabian,
  :old_turkic,
  :old_uyghur,
  :palmyrene,
  :phoenician,
  :psalter_pahlavi,
  :samaritan,
  :sidetic,
  :yezidi,
]

// Returns what a reader sees on each line, from left to right.
pub fn Viewer.show(self, text: Str) -> Text {
  text.split('\n').map(line => without_marks(@order(line))).join("\n")
}

pub fn without_marks(text: Str) -> Text {
  text.replace("\u{200e}", "").replace("\u{2068}", "").replace("\u{2069}", "")
}

pub fn has_right_to_left_letter(text: Str) -> Bool {
  text.chars.any(c => class_of(c) is :right | :arabic)
}

fn class_of(c: Char) -> Class {
  match c {
    '\u{200e}' => :left
    '\u{640}' => :arabic  // Several scripts share this letter.
    '0'..='9' | '\u{6f0}'..='\u{6f9}' => :digit
    '\u{660}'..='\u{669}' => :arabic_digit
    ',' | '.' | '/' | ':' => :separator
    _ if unicode.category(c) is :nonspacing_mark => :accent
    _ if not unicode.category(c).label.starts_with("L") => :neutral
    _ if scripts_like_arabic.has(unicode.script(c)) => :arabic
    _ if scripts_like_hebrew.has(unicode.script(c)) => :right
    else => :left
  }
}

fn Viewer.order(self, line: Str) -> Text {
  pieces = pieces_of(line)
  classes = pieces.map(piece => piece.class)
  base: Class = match self {
    :left_to_right => :left
    :first_letter => first_direction(line.chars.map(class_of))
    :first_letter_outside_isolates => first_direction(classes)
  }

  resolved = resolve_numbers(classes, base)
  var placed = List.filled_by(pieces.size, at => (pieces[at].text, level_of(resolved, at, base)))
  for least in [2, 1] {  // L2
    var start = 0
    for end in 0..=placed.size {
      if end < placed.size and placed[end].1 >= least { continue }
      placed[start..end].reverse()
      start = end + 1
    }
  }

  placed.map(((text, _)) => text).join("")
}

// An isolate takes its direction from its first letter, and is neutral to what's around it (X5c).
fn pieces_of(line: Str) -> List<Piece> {
  (before, opened) = line.cut_text("\u{2068}")
  var pieces = before.chars.map(c => Piece { text: "{c}", class: class_of(c) })
  (inside, after) = (opened else return pieces).cut_text("\u{2069}")
  pieces.push(Piece { text: Viewer.first_letter.order(inside), class: :neutral })
  pieces + pieces_of(after else panic("an isolate has to end on its own line"))
}

fn first_direction(classes: [Class]) -> Class {
  first = classes.first_where(class => class is :left | :right | :arabic)
  if first is some(:right | :arabic) { :right } else { :left }
}

fn resolve_numbers(take classes: List<Class>, base: Class) -> List<Class> {
  var letter = base
  for at in 0..classes.size {  // W1 to W3
    if classes[at] is :left | :right | :arabic { letter = classes[at] }
    if classes[at] is :accent { classes[at] = classes.get(at - 1) else base }
    if classes[at] is :digit and letter is :arabic { classes[at] = :arabic_digit }
    if classes[at] is :arabic { classes[at] = :right }
  }

  for at in 0..classes.size {  // W4 and W6
    if classes[at] is not :separator { continue }
    before = classes.get(at - 1) else base
    is_in_number = before is :digit | :arabic_digit and classes.get(at + 1) == before
    classes[at] = if is_in_number { before } else { :neutral }
  }

  letter = base
  for edit class in classes {  // W7
    if class is :left | :right { letter = class }
    if class is :digit and letter is :left { class = :left }
  }

  classes
}

// N1, N2, I1 and I2. An odd level runs from right to left.
fn level_of(classes: [Class], at: Size, base: Class) -> Int {
  var class = classes[at]
  if class is :neutral {
    before = classes[..at].last_where(other => other is not :neutral) else base
    after = classes[at..].first_where(other => other is not :neutral) else base
    class = match (before, after) {
      (:left, :left) => :left
      (:left, _) | (_, :left) => base
      else => :right
    }
  }

  if class is :right { 1 } else if class is :left and base is :left { 0 } else { 2 }
}

// FriBidi and ICU give these orders too.
test "the model reorders a line as real viewers do" {
  hebrew = "\u{5d0}\u{5d1}"
  reversed = "\u{5d1}\u{5d0}"
  expect Viewer.left_to_right.show("{hebrew}  1/6  1/4  by head") == "1/4  1/6  {reversed}  by head"
  expect Viewer.first_letter.show("{hebrew} is paid 2.50.") == ".is paid 2.50 {reversed}"
  expect Viewer.left_to_right.show("\u{628} 1, \u{661}\u{662} a") == "\u{661}\u{662} ,1 \u{628} a"
  expect Viewer.first_letter_outside_isolates.show("\u{2068}{hebrew}!\u{2069} 1 2")
    == "!{reversed} 1 2"
}
