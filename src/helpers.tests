import ./design { Design }
import ./distances { Distances }
import ./study { Study }

// One label for each letter.
pub fn letters(text: Str) -> List<Text> { text.chars.map(letter => "{letter}") }

// A design with one letter for each sample's label. "" declares no blocks, or no subjects.
pub fn design_of(groups: Str, blocks: Str = "", subjects: Str = "") -> Design {
  block_labels = letters(blocks)
  subject_labels = letters(subjects)
  Design.new(
    letters(groups),
    if blocks.is_empty() { none } else { block_labels[..] },
    if subjects.is_empty() { none } else { subject_labels[..] },
  )
}

// A study of samples that lie on a line.
pub fn on_line(places: [F64], groups: Str, blocks: Str = "", subjects: Str = "") -> Study {
  Study(Distances.between(places, (a, b) => (a - b).abs()), design_of(groups, blocks, subjects))
}

pub fn is_near(actual: F64?, expected: F64) -> Bool {
  actual is some(value) and (value - expected).abs() <= 1e-9 * max(1.0, expected.abs())
}
