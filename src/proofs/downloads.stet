// What a cut, a gap or a lost ending does to a file's lines and entries.
part of downloads

proof fn a_cut_changes_no_whole_line(file: [u8], size: Int) {
  require 0 <= size <= file.size
  decreases size

  claim lines_of(file[..size]).size <= lines_of(file).size
  claim every at, line in lines_of(file[..size]) {
    if line.ends_with("\n") { lines_of(file).get(at) == line }
  }

  claim every at, line in lines_of(file[..size]) {
    lines_of(file).get(at) is some(whole) and line.is_prefix_of(whole)
  }

  if file[..size].find('\n') is some(end) {
    a_cut_changes_no_whole_line(file[end + 1..], size - end - 1)
  }
}

proof fn only_the_last_line_is_unended(file: [u8]) {
  decreases file.size

  claim every at, line in lines_of(file) {
    line.ends_with("\n") or (at == lines_of(file).size - 1 and not file.ends_with("\n"))
  }

  if file.find('\n') is some(end) { only_the_last_line_is_unended(file[end + 1..]) }
}

// If what's left of an entry is still one, only the value of a `set` can have changed.
proof fn a_cut_entry_keeps_its_key(cut: [u8], line: [u8]) {
  require cut.is_prefix_of(line), not cut.ends_with("\n")

  claim if entry_in(cut) is some(left) and entry_in(line) is some(whole) {
    left == whole or forms.unended_set_in(cut) == whole.key
  }
}

proof fn a_cut_changes_one_value_at_most(log: [u8], size: Int, checkpoint: Checkpoint) {
  require 0 <= size <= log.size
  require can_be_checked(checkpoint, lines_of(log))
  require can_be_checked(checkpoint, lines_of(log[..size]))

  spec (whole, cut) = (lines_of(log), lines_of(log[..size]))
  claim if unended_set_at(checkpoint, cut) is some(key) {
    shares.differ_only_in_last(log_at(checkpoint, whole), log_at(checkpoint, cut), key)
  } else {
    log_at(checkpoint, whole) == log_at(checkpoint, cut)
  }

  a_cut_changes_no_whole_line(log, size)
  only_the_last_line_is_unended(log[..size])
  if checkpoint.entries > 0 {
    spec last = checkpoint.entries - 1
    prove cut[..last] == whole[..last]
    if not cut[last].ends_with("\n") { a_cut_entry_keeps_its_key(cut[last], whole[last]) }
  }
}

proof fn gaps_change_no_earlier_line(download: [u8], file: [u8], count: Int) {
  require has_only_gaps(download, file), 0 <= count <= lines_of(download).size
  require every at in 0..count { not lines_of(download)[at].has(0) }
  decreases count

  claim count <= lines_of(file).size and lines_of(download)[..count] == lines_of(file)[..count]

  if count > 0 and download.find('\n') is some(end) {
    gaps_change_no_earlier_line(download[end + 1..], file[end + 1..], count - 1)
  }
}

proof fn a_line_spells_one_checkpoint(line: [u8], a: Checkpoint, b: Checkpoint) {
  require forms.spells(line, a), forms.spells(line, b)

  claim a == b
}

// Taking off a file's last ending changes none of its entries.
proof fn the_last_ending_is_in_no_entry(file: [u8], unended: [u8]) {
  require forms.text_of(file) == unended
  decreases file.size

  claim every at, line in lines_of(file) {
    if entry_in(line) is some(mutation) {
      lines_of(unended).get(at) is some(left) and entry_in(left) == mutation
    }
  }

  if unended.find('\n') is some(end) {
    prove file.find('\n') == end
    the_last_ending_is_in_no_entry(file[end + 1..], unended[end + 1..])
  }
}

proof fn same_entries_make_the_same_log(a: [[u8]], b: [[u8]], count: Size) {
  require count <= a.size, count <= b.size
  require every at in 0..count { entry_in(a[at]) == entry_in(b[at]) }
  decreases count

  claim mutations_in(a[..count]) == mutations_in(b[..count])

  if count > 0 { same_entries_make_the_same_log(a, b, count - 1) }
}
