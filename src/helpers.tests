import ./design { Design }

// One label for each letter.
pub fn letters(text: Str) -> List<Text> { text.chars.map(letter => "{letter}") }

// A design with one letter for each sample's label. "" declares no blocks, or no subjects.
pub fn design_of(groups: Str, blocks: Str = "", subjects: Str = "") -> Design {
  block_labels = letters(blocks)
  subject_labels = letters(subjects)
  Design.new(
    letters(groups),
    if blocks.is_empty() { none } else { block_labels[..] },
    if subjects.is_empty() { none } else { subject_labels[..] },
  )
}
