// Recognizes the date at the end of a heading, as in `price 8 Jan`.

const months: List<Text> = [
  "january", "february", "march", "april", "may", "june",
  "july", "august", "september", "october", "november", "december",
]

const separators = ascii_set("-/")

// Returns what comes before the date, or none if the text doesn't end in one.
pub fn strip(text: Str) -> Str? {
  (rest, last) = cut_last_word(text)
  if is_three_numbers(last) { return rest }
  strip_day_and_month(if is_digits(last) and last.size == 4 { rest } else { text })
}

pub fn without_date(heading: Text?) -> Text? {
  text = try heading
  copy (strip(text) else text)
}

fn strip_day_and_month(text: Str) -> Str? {
  (start, second) = cut_last_word(text)
  (rest, first) = cut_last_word(start)
  is_date = (is_day(first) and is_month(second)) or (is_month(first) and is_day(second))
  if is_date { rest } else { none }
}

fn cut_last_word(text: Str) -> (Str, Str) {
  trimmed = text.trim_end()
  space = trimmed.bytes.find_last_where(byte => byte.is_space()) else return ("", trimmed)
  (trimmed[..space].trim_end(), trimmed[space + 1..])
}

fn is_three_numbers(word: Str) -> Bool {
  parts = word.split_in(separators)
  parts.size == 3 and parts.all(part => is_digits(part))
}

fn is_day(word: Str) -> Bool { word.size <= 2 and word.parse_digits(10) is some(1..=31) }

fn is_month(word: Str) -> Bool {
  months.any(month => word.equals_no_case_ascii(month) or word.equals_no_case_ascii(month[..3]))
}

fn is_digits(word: Str) -> Bool {
  not word.is_empty() and word.bytes.all(byte => byte.is_digit())
}
