part of my_catalog

// The saved text brings back every entry in its position, and what can be put back.
pub proof fn reads_back(catalog: Catalog) { claim read(write(catalog)) == catalog }

pub spec fn spells(text: [u8], catalog: Catalog) -> Bool {
  if text.size == 0 { are_lines_of([], catalog) } else { are_lines_of(text.parts('\n'), catalog) }
}

spec fn are_lines_of(lines: [[u8]], catalog: Catalog) -> Bool {
  entries = catalog.entries
  taken = catalog.taken
    else return lines.size == entries.size and every i, entry in entries { lines[i] == "+{entry}" }

  lines.size == entries.size + 1
    and lines[taken.at] == (if taken.was_replaced { "<{taken.entry}" } else { "-{taken.entry}" })
    and every i, entry in entries {
      lines[if i < taken.at { i } else { i + 1 }] == "+{entry}"
    }
}
