// Shows that a window may stop short, at a chunker's gap or after a file has ended, and give the
// cut that a whole one would.

part of cuts

pub spec fn Window.is_front_of(self, whole: Window) -> Bool {
  @is_valid()
    and whole.is_valid()
    and @offset == whole.offset
    and @is_file_start == whole.is_file_start
    and @bytes.size <= whole.bytes.size
    and @bytes == whole.bytes[..@bytes.size]
    and @file_starts.size <= whole.file_starts.size
    and @file_starts == whole.file_starts[..@file_starts.size]
    and whole.end_of(@file_starts.size) >= @bytes.size
}

// Beyond the maximum, even a whole window may not show that the next file isn't tiny.
pub spec fn Window.ends_before_a_large_file(self, settings: ValidSettings, whole: Window) -> Bool {
  whole.end_of(@file_starts.size) == @bytes.size
    and (@bytes.size > settings.max_size or not whole.is_tiny(settings, @file_starts.size + 1))
}

pub spec fn Window.ends_with_a_long_run(self, settings: ValidSettings) -> Bool {
  start = @bytes.size - settings.min_zero_run
  start >= @end_of(@file_starts.size - 1) and zeros.is_run(@bytes, start, settings.min_zero_run)
}

pub proof fn the_front_is_enough(settings: ValidSettings, front: Window, whole: Window) {
  require front.is_front_of(whole)
  require front.ends_before_a_large_file(settings, whole) or front.ends_with_a_long_run(settings)
  claim first_cut(settings, front) == first_cut(settings, whole)

  if front.is_file_start and front.is_tiny(settings, 0) {
    a_group_ends_the_same(settings, front, whole)
  } else {
    (file, whole_file) = (front.bytes[..front.end_of(0)], whole.bytes[..whole.end_of(0)])
    if file.size < whole_file.size { a_run_ends_the_search(settings, file, whole_file) }
  }
}

proof fn a_group_ends_the_same(settings: ValidSettings, front: Window, whole: Window) {
  require front.is_front_of(whole), front.is_tiny(settings, 0)
  require front.ends_before_a_large_file(settings, whole) or front.ends_with_a_long_run(settings)
  claim front.group_place(settings) == whole.group_place(settings)
  claim front.group_place(settings) <= front.end_of(front.first_left_out(settings, 0) - 1)
  claim front.first_left_out(settings, 0) == whole.first_left_out(settings, 0)

  left_out = front.first_left_out(settings, 0)
  prove every i in 0..left_out {
    whole.end_of(i) == front.end_of(i) and whole.is_tiny(settings, i)
  }

  prove whole.is_tiny(settings, left_out) == front.is_tiny(settings, left_out)
  marks.later_bytes_dont_count(settings, front.bytes, whole.bytes, front.end_of(left_out - 1))
}

proof fn a_run_ends_the_search(settings: ValidSettings, front: [u8], file: [u8]) {
  spec length = settings.min_zero_run

  require front.size < file.size, front == file[..front.size]
  require zeros.is_run(front, front.size - length, length)

  claim zeros.is_run(front, 0, length) == zeros.is_run(file, 0, length)
  claim file_piece_size(settings, front) == file_piece_size(settings, file)

  prove every place in 0..front.size - length + 1 {
    must_end(settings, front, place) == must_end(settings, file, place)
  }

  limit = file_limit(settings, front, 0)
  marks.later_bytes_dont_count(settings, front, file, limit)
}

// The front's first `count` files have ended.
pub proof fn ended_files_are_enough(
  settings: ValidSettings,
  front: Window,
  whole: Window,
  count: Int,
) {
  require front.is_front_of(whole),
    max(front.file_starts.size, 1) <= count <= front.file_starts.size + 1
  require whole.end_of(count - 1) == front.end_of(count - 1),
    not front.has_open_group(settings, count)
  claim first_cut(settings, front) == first_cut(settings, whole)

  prove every i in 0..count { whole.end_of(i) == front.end_of(i) }

  if front.is_file_start and front.is_tiny(settings, 0) {
    left_out = min(front.first_left_out(settings, 0), count)
    limit = front.end_of(left_out - 1)
    prove every i in 0..left_out {
      whole.is_tiny(settings, i) and whole.end_of(i) <= settings.max_size
    }

    marks.later_bytes_dont_count(settings, front.bytes, whole.bytes, limit)
    if first_mark(settings, front.bytes, limit) is none {
      // With no mark to end the group, both windows leave out the same file.
      prove front.first_left_out(settings, 0) == left_out
      prove whole.first_left_out(settings, 0) == left_out
    }
  }
}

// What a chunker knows of its group says nothing of later bytes, so it stays true as they come.
pub proof fn a_group_ignores_later_bytes(
  group: Group,
  settings: ValidSettings,
  window: Window,
  ends: [Int],
) {
  require window.is_valid(), group.size <= window.bytes.size
  require ends.size == group.file_count, group.file_count <= window.file_starts.size + 1
  require every i in 0..ends.size { ends[i] == window.offset + window.end_of(i) }
  claim group.is_of(settings, window.offset, window.bytes[..group.size], ends)
    == group.is_front_of(settings, window)

  marks.a_bookmark_ignores_later_bytes(group.bookmark, settings, window.bytes, group.size)
}
