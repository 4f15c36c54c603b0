// Keeps a file within the size limit.

// The least leaves room for a report's first line, and for the notice that it was cut.
pub type FileLimit = Int where it >= 512, "must be at least 512"

const cut_notice = "[CUT: the rest didn't fit within the size limit]\n"

// Returns the text if it fits. Otherwise returns the lines that do, and then the notice. A line is
// never split, since the start of a name like R1C12 is another key's name.
pub fn fit(text: Str, limit: FileLimit) -> Text {
  claim result.size <= limit
  claim if text.size <= limit { result == text } else { result.ends_with(cut_notice) }
  claim result == text or result.bytes[result.size - cut_notice.size..].starts_with("[CUT: ")
  claim result == text or text.starts_with(result.bytes[..result.size - cut_notice.size])

  // The cut comes at the end of a line, and the next line wouldn't have fit.
  claim if text.size > limit {
    kept_size = result.size - cut_notice.size
    (kept_size == 0 or text[kept_size - 1] == '\n')
      and not text.bytes[kept_size..limit - cut_notice.size].has('\n')
  }

  if text.size <= limit { return text }
  room = text.first_bytes(limit - cut_notice.size)
  kept = if room.bytes.find_last('\n') is some(line_end) { room[..line_end + 1] } else { "" }
  kept + cut_notice
}

pub fn was_cut(text: Str) -> Bool { text.contains(cut_notice.trim_end()) }
