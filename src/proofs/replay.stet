// Why counting the pages of the cut writes is the same as replaying the lines a byte at a time.
part of replay

proof fn counts_named_bytes(
  workload: Workload,
  contents: Catalog,
  original: Image,
  layout: Layout,
  page_count: Size,
) {
  require original.is_of(contents) and workload.is_for(contents, original)

  spec pages = range_list(0, page_count)
  claim pages_changed(workload.fixes, [], layout, contents.page_size, page_count)
    == pages.count(page => rules.is_fixed(page, contents, original, layout))
  claim every trace in workload.traces {
    private_pages(workload, trace, layout, contents.page_size, page_count)
      == pages.count(page => rules.is_copied(page, trace, contents, original, layout))
  }

  prove every page in 0..page_count {
    is_changed(workload.fixes, layout, contents.page_size, page)
      == rules.is_fixed(page, contents, original, layout)
  } by {
    fixes_land_on_pointers(workload.fixes, contents, original, layout, page)
  }

  prove every trace in workload.traces {
    every page in 0..page_count {
      is_changed(trace.writes, layout, contents.page_size, page)
        == rules.is_written(page, trace.lines, contents, layout)
    }
  } by {
    writes_land_on_lines(trace.writes, trace.lines, contents, layout, page)
  }
}

proof fn counts_likely_bytes(
  workload: Workload,
  contents: Catalog,
  original: Image,
  layout: Layout,
  page_count: Size,
) {
  require original.is_of(contents) and workload.is_for(contents, original)

  spec pages = range_list(0, page_count)
  claim workload.likely.is_empty() == contents.likely.is_empty()
  claim pages_changed(workload.likely, [], layout, contents.page_size, page_count)
    == pages.count(page => rules.is_written(page, contents.likely, contents, layout))
  claim every trace in workload.traces {
    worst_pages(workload, trace, layout, contents.page_size, page_count) == pages.count(
      page => rules.is_copied(page, trace, contents, original, layout)
        or rules.is_written(page, contents.likely, contents, layout)
    )
  }

  // If either list has an item, its first byte is in the other too.
  if workload.likely.first() is some(write) {
    prove has_byte(workload.likely, write.part, write.offset)
  }

  if contents.likely.first() is some(line) {
    home = contents.home(line.object, line.offset)
    prove line.names(contents, home, line.offset - contents.part(home).offset)
  }

  prove every page in 0..page_count {
    is_changed(workload.likely, layout, contents.page_size, page)
      == rules.is_written(page, contents.likely, contents, layout)
  } by {
    writes_land_on_lines(workload.likely, contents.likely, contents, layout, page)
  }

  prove every trace in workload.traces {
    every page in 0..page_count {
      ((trace.fixes_pointers and is_changed(workload.fixes, layout, contents.page_size, page))
          or is_changed(trace.writes, layout, contents.page_size, page))
        == rules.is_copied(page, trace, contents, original, layout)
    }
  } by {
    fixes_land_on_pointers(workload.fixes, contents, original, layout, page)
  }
}

// The write's first byte on the page, if it has any there.
spec fn byte_on(write: Write, layout: Layout, page_size: PageSize, page: Int) -> Int {
  opaque

  claim if lands_on(write, layout, page_size, page) {
    write.offset <= result < write.offset + write.size
      and (layout.start(write.part) + result) / page_size == page
  }

  max(write.offset, page * page_size - layout.start(write.part))
}

proof fn fixes_land_on_pointers(
  fixes: [Write],
  contents: Catalog,
  original: Image,
  layout: Layout,
  page: Int,
) {
  require original.is_of(contents) and are_fixes_of(fixes, original.links)
  claim is_changed(fixes, layout, contents.page_size, page)
    == rules.is_fixed(page, contents, original, layout)

  live = not_null(contents.pointers, contents, original.layout, original.bytes)
  prove every i, fix in fixes {
    if lands_on(fix, layout, contents.page_size, page) {
      rules.is_fixed(page, contents, original, layout)
    }
  } by {
    byte = byte_on(fix, layout, contents.page_size, page)
    prove contents.pointers.has(live[i])
    prove layout.position(contents, live[i].owner, live[i].offset + byte - fix.offset)
      == layout.start(fix.part) + byte
  }

  prove every i, pointer in live {
    every offset in pointer.offset..pointer.offset + pointer_size {
      lands_on(
        fixes[i],
        layout,
        contents.page_size,
        layout.position(contents, pointer.owner, offset) / contents.page_size,
      )
    }
  }
}

proof fn writes_land_on_lines(
  writes: [Write],
  lines: [Line],
  contents: Catalog,
  layout: Layout,
  page: Int,
) {
  require are_cut_from(writes, lines, contents)
  claim is_changed(writes, layout, contents.page_size, page)
    == rules.is_written(page, lines, contents, layout)

  prove every write in writes {
    if lands_on(write, layout, contents.page_size, page) {
      rules.is_written(page, lines, contents, layout)
    }
  } by {
    byte = byte_on(write, layout, contents.page_size, page)
    prove has_byte(writes, write.part, byte)
  }
}
