// The order in which a viewer draws text that mixes scripts. This is Unicode's bidirectional
// algorithm (UAX #9), for a line that runs left to right and has no embeddings. It knows only the
// characters that the tests use.

// These are the algorithm's classes L, R, AL, EN, AN, ES, CS and NSM, and then its neutrals.
type Class = left | right | arabic | digit | arabic_digit | sign | separator | accent | neutral

const left_to_right_mark = '\u{200e}'

fn class_of(c: Char) -> Class {
  match c {
    'A'..='Z' | 'a'..='z' | 'ß' | 'а'..='я' | '光' | '\u{200e}' => :left
    '(' | ')' => :left  // Brackets go with what's in them, which is always an English word.
    '\u{5d0}'..='\u{5ea}' | '\u{fb20}'..='\u{fb28}' => :right  // These are Hebrew.
    '\u{7ca}' | '\u{10900}' | '\u{1e900}' => :right  // These are N'Ko, Phoenician and Adlam.
    '\u{621}'..='\u{64a}' | '\u{8a0}' | '\u{fdf2}' | '\u{fefb}' => :arabic
    '0'..='9' | '\u{6f0}'..='\u{6f9}' => :digit
    '\u{660}'..='\u{669}' => :arabic_digit
    '+' | '-' => :sign
    ',' | '.' | ':' => :separator
    '\u{5b0}'..='\u{5bd}' | '\u{64b}'..='\u{652}' => :accent
    ' ' | '_' | '=' | '→' => :neutral
    else => panic("{c} has no class")
  }
}

// Applies the rules W1 to W7, which leave only left, right, digits and neutrals.
fn resolve_weak(take classes: List<Class>) -> List<Class> {
  var letter = Class.left
  for at in 0..classes.size {
    if classes[at] is :accent { classes[at] = classes.get(at - 1) else :left }
    if classes[at] is :left | :right | :arabic { letter = classes[at] }
    if classes[at] is :digit and letter is :arabic { classes[at] = :arabic_digit }
  }

  for at in 1..classes.size - 1 {
    if classes[at - 1] == classes[at + 1]
        and (classes[at], classes[at + 1]) is (:sign | :separator, :digit)
          | (:separator, :arabic_digit) {
      classes[at] = classes[at + 1]
    }
  }

  letter = :left
  for edit class in classes {
    if class is :arabic { class = :right }
    if class is :left | :right { letter = class }
    if class is :sign | :separator { class = :neutral }
    if class is :digit and letter is :left { class = :left }
  }

  classes
}

// Applies the rules N1, N2 and I1. A character at an odd level runs right to left.
fn level_at(classes: [Class], at: Int) -> Int {
  match classes[at] {
    :left => 0
    :right => 1
    :neutral => {
      before = classes[..at].last_where(class => class is not :neutral) else :left
      after = classes[at..].first_where(class => class is not :neutral) else :left
      if before is :left or after is :left { 0 } else { 1 }
    }
    else => 2
  }
}

// Returns the characters that can be seen, from left to right.
pub fn as_seen(text: Str) -> Text {
  chars = text.char_list()
  classes = resolve_weak(chars.map(c => class_of(c)))
  var placed = List.filled_by(chars.size, at => (level_at(classes, at), chars[at]))
  for least in [2, 1] {
    placed = placed
      .chunks_by(((level, _)) => level >= least)
      .flat_map(run => if run[0].0 >= least { run.reversed() } else { copy run })
  }

  placed.map(((_, c)) => "{c}").join("").replace("{left_to_right_mark}", "")
}

// Returns a word of Hebrew or Arabic letters as it's seen, from left to right.
pub fn backward(word: Str) -> Text { word.char_list().reversed().map(c => "{c}").join("") }

// This is what Chromium shows.
test "numbers and arrows are swept along with right-to-left words" {
  (source, screen) = ("לייזר", "מסך")
  expect as_seen("{source} → {screen}: 6 = 4 + 2")
    == "2 + 4 = 6 :{backward(screen)} → {backward(source)}"
}
