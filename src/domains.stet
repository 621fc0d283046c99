// Turns a domain's ASCII form, such as xn--bcher-kva.example, back into its accented form.
import unicode

// A label that isn't the ASCII form of another stays as it is, apart from its case.
pub fn accented(domain: Str) -> Text {
  domain.lower_ascii()
    .split('.')
    .list()
    .map(label => accented_label(label) else Text(label))
    .join(".")
}

fn accented_label(label: Str) -> Text? {
  text = try from_punycode(try label.strip_prefix("xn--"))

  // IDNA only encodes a label that's in this form, so any other would be posing as someone's
  // domain.
  is_normal = unicode.nfkc(text) == text and unicode.fold_simple(text) == text.replace("ς", "σ")
  if is_normal and not text.is_ascii() { text } else { none }
}

// RFC 3492, section 6.2. The plain letters come first, and then a number for each of the others,
// which says what it is and where it goes.
fn from_punycode(encoded: Str) -> Text? {
  (plain, digits): (Str, Str) = match encoded.cut_last('-') {
    (before, some(after)) if not before.is_empty() => (before, after)
    else => ("", encoded)
  }

  var chars = plain.chars.list(), next = 0, code = 128, at = 0, bias = 72
  while next < digits.size {
    is_first = next == 0
    delta = try read_number(digits, edit next, bias)
    places = chars.size + 1
    bias = next_bias(delta / if is_first { 700 } else { 2 }, places)
    code += (at + delta) / places
    at = (at + delta) % places
    chars.insert(at, try Char.of(code))
    at += 1
  }

  var text = ""
  for char in chars { text.push_char(char) }
  text
}

// A number ends at its first digit that's below the threshold.
fn read_number(digits: [u8], edit next: Int, bias: Int) -> Int? {
  var number = 0, weight = 1, scale = 36
  while weight < 1 << 32 {
    digit = try "abcdefghijklmnopqrstuvwxyz0123456789".find(try digits.get(next))
    next += 1
    number += digit * weight
    threshold = (scale - bias).clamp(1, 26)
    if digit < threshold { return number }
    weight *= 36 - threshold
    scale += 36
  }

  none  // It's too large to be a character.
}

// Section 6.1.
fn next_bias(damped_delta: Int, places: Int) -> Int {
  var delta = damped_delta + damped_delta / places, bias = 0
  while delta > 455 {
    delta /= 35
    bias += 36
  }

  bias + 36 * delta / (delta + 38)
}
