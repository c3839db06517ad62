part of reader

spec fn is_line_start(file: [u8], at: Int) -> Bool {
  at == 0 or at == file.size or (0 < at < file.size and file[at - 1] == '\n')
}

// What the file says once the line from `start` to `end` follows the plain text before it.
proof fn next_line(file: Str, text_start: Int, start: Int, end: Int, style: Style) {
  spec all = file.bytes
  spec line = all[start..end]
  spec seen = scan(lines_of(all[..text_start]), style)
  spec next = seen.add(line_items(lines_of(all[text_start..start]))).step(line, style)
  spec whole = scan(lines_of(all), style)

  require 0 <= text_start <= start < all.size,
    is_line_start(all, text_start),
    is_line_start(all, start)
  require end == min(start + all[start..].find_or_end('\n') + 1, all.size)
  require seen.is_going(), is_plain(all[text_start..start], style)

  claim is_line_start(all, end) and is_whole(all[text_start..start])
  claim if kind_of(line, style) is :plain { is_plain(all[text_start..end], style) }
  claim identical(scan(lines_of(all[..end]), style), next)
  claim if next.is_broken { whole.is_broken }
  claim if next.is_sealed and not next.is_broken {
    identical(whole, next.with_after_seal(all[end..]))
  }

  one_line(line)
  lines_of_both(all[..text_start], all[text_start..start])
  prove all[..text_start] + all[text_start..start] == all[..start]
  lines_of_both(all[text_start..start], line)
  lines_of_both(all[..start], line)
  scan_plain(lines_of(all[..text_start]), lines_of(all[text_start..start]), style)

  // After the plain text, the line itself is one more step.
  scan_one(lines_of(all[..start]), line, style)
  prove next.after_seal.size == 0
  if end < all.size and (next.is_broken or next.is_sealed) {
    lines_of_both(all[..end], all[end..])
    scan_stopped(lines_of(all[..end]), lines_of(all[end..]), style)
    lines_rejoin(all[end..])
  }
}

proof fn last_lines(file: Str, text_start: Int, style: Style) {
  spec all = file.bytes
  spec seen = scan(lines_of(all[..text_start]), style)

  require is_line_start(all, text_start), seen.is_going(), is_plain(all[text_start..], style)

  claim identical(scan(lines_of(all), style), seen.add(line_items(lines_of(all[text_start..]))))

  if text_start < all.size { lines_of_both(all[..text_start], all[text_start..]) }
  scan_plain(lines_of(all[..text_start]), lines_of(all[text_start..]), style)
}

// No more regions can be around one than come before it.
pub proof fn nests_alike(previous: Previous, reading: Reading, name: Text, depth: Int) {
  require previous.agrees_with(reading), previous.is_outer_first(), reading.open.size == 0
  require previous.regions.has(name), depth >= previous.rank(name)
  decreases previous.rank(name)

  claim reading.is_in_edited(name, depth) == previous.is_in_edited(name)

  prove every outer, found in previous.regions {
    holds_slot(reading.regions[outer].items, name) == has_slot(found.pieces, name)
  } by {
    same_slots(found.pieces, name, "")
  }

  prove every outer, found in previous.regions {
    if has_slot(found.pieces, name) {
      previous.rank(outer) < previous.rank(name)
        and reading.is_in_edited(outer, depth - 1) == previous.is_in_edited(outer)
    }
  } by {
    nests_alike(previous, reading, outer, depth - 1)
  }
}
