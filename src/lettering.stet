// Sets the author's names so that they fit their room, though the reader's browser picks the font.
import markup
import unicode

// The point of a line that stays put, however wide the font makes it. These are SVG's own words.
pub type Anchor = start | middle | end

fn is_latin(text: Str) -> Bool { text.chars.all(char => char <= 'ſ' or char == '’') }

// No Latin letter is wider than this in the style sheet's fonts, of which DejaVu Serif is widest.
table most_ems(char: Char) -> F64 {
  ' ' or '\'' or '’' or ',' or '-' or '.' => 0.38
  'f' or 'i' or 'j' or 'l' or 't' or 'I'  => 0.42
  'r' or 's'                              => 0.52
  'm' or 'w' or 'ŵ' or 'æ' or 'œ' or '%' or '&' => 1.0
  '@' or '©' or '®' or '¼'..='¾'          => 1.0
  'M' or 'W' or 'Ŵ' or 'Æ' or 'Œ'         => 1.14
  'a'..='z' or '0'..='9' or 'à'..='ö' or 'ø'..='ÿ' => 0.66
  else                                    => 0.88
}

// Returns the most that a line takes, as a multiple of its font's size. Outside the Latin letters
// that's a guess, which `line` holds the browser to.
pub fn ems(text: Str) -> F64 {
  if is_latin(text) { return text.chars.map(char => most_ems(char)).sum() }
  F64(max(unicode.display_width(text), 1)) * 0.56
}

// Writes the whole text on the baseline `y`, at `full_size` or as much smaller as `room` needs.
pub fn line(text: Str, x: F64, y: F64, anchor: Anchor, full_size: F64, room: F64) -> Html {
  size = min(full_size, room / ems(text))
  if is_latin(text) {
    return "<text x='{x}' y='{y}' text-anchor='{anchor}' font-size='{size}'>{text}</text>"
  }

  """
    <text x='{x}' y='{y}' text-anchor='{anchor}' font-size='{size}' textLength='{size * ems(text)}' lengthAdjust='spacingAndGlyphs'>{text}</text>
    """
}
