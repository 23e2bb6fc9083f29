// Names and measurements. Each one's range is part of its type, so it's checked where it's read.
import unicode

// A name is one word in any script. The colon is kept for joining names into a row's key.
pub type Name = Text where 1 <= it.size <= 64 and is_word(it)

fn is_word(text: Str) -> Bool {
  text.chars.all(c => c != ':' and not c.is_space() and not c.is_unsafe_to_print())
}

// A phone's keyboard often adds a capital, so "Sink" and "sink" are the same name.
pub fn parse_name(word: Str) -> Name? { Name.of(unicode.name_key(word)) }

pub type Metres = Decimal(3)

// Heights are measured from any level that the whole plan shares, such as the street or the sea.
pub type Height = Metres where -10_000 <= it <= 10_000
pub type Distance = Metres where 0 <= it <= 10_000
pub type Length = Metres where 0 < it <= 10_000
pub type Head = Metres where 0 <= it <= 10_000  // A pressure, as a height of water.

pub type Flow = Decimal(3)  // In litres a minute.
pub type Draw = Flow where 0 < it <= 1_000

// Writes a measurement as a person would: 2.5, and not 2.500.
pub fn show<D: Decimal>(amount: D) -> Text { amount.text().without_trailing_zeros() }

// Rounds away the noise of floating point, so that equal heads compare as equal however they were
// added up.
fn micrometres(metres: F64) -> F64 { (metres * 1e6).round() }

// The result is still in metres. Adding zero keeps a tiny negative number from becoming -0.
pub fn round_head(metres: F64) -> F64 { (micrometres(metres) / 1e4).round() / 100.0 + 0.0 }

pub fn show_head(metres: F64) -> Text { round_head(metres).to_fixed(2) }
