// The quantities and texts that come in from callers. Each is tested as a request is read. The
// upper limits are far beyond any real machine, and keep the arithmetic on hours exact.

pub const max_hours = 1_000_000_000_000
pub const max_megabytes = 1_000_000_000

// Whole processor hours.
pub type Hours = Int where 0 <= it <= max_hours
pub type Processors = Int where 1 <= it <= 100_000_000
pub type Megabytes = Int where 1 <= it <= max_megabytes
pub type Seconds = F64 where 0.001 <= it <= 100_000_000.0

// What the panel may add to a group's approved hours, for jobs that fail and have to be run again.
pub type MarginPercent = Int where 0 <= it <= 50

// In basis functions, atoms or any other unit, as long as a group keeps to one.
pub type MoleculeSize = Int where 1 <= it <= 1_000_000_000

pub type Name = Text where is_one_line(it, 200), "must be one line of 1 to 200 characters"
pub type Note = Text where is_one_line(it, 2_000), "must be one line of 1 to 2,000 characters"

// These texts are quoted in award letters, where a line break could pass for the panel's own words.
fn is_one_line(text: Str, max_chars: Int) -> Bool {
  not text.is_blank()
    and text.char_count() <= max_chars
    and text.char_list().all(char => not char.is_unsafe_to_print())
}
