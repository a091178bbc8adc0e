// The lemmas that rewrite.stet uses.
part of rewrite

spec fn byte_of(contents: Catalog, from: Image, object: Int, offset: Int) -> u8? {
  from.bytes.get(from.layout.position(contents, object, offset))
}

proof fn same_links_keep_pointers(contents: Catalog, before: Image, after: Image) {
  require before.is_of(contents) and after.is_of(contents) and before.links == after.links
  claim every pointer in contents.pointers {
    rules.keeps_pointer(pointer, contents, before, after.layout, after.bytes)
  }

  was = not_null(contents.pointers, contents, before.layout, before.bytes)
  now = not_null(contents.pointers, contents, after.layout, after.bytes)
  prove every i, pointer in was { now[i] == pointer }
  prove was == now
  prove every pointer in contents.pointers {
    rules.keeps_pointer(pointer, contents, before, after.layout, after.bytes)
  } by {
    prove was.has(pointer) == (address_in(pointer, contents, before.layout, before.bytes) != 0)
    prove now.has(pointer) == (address_in(pointer, contents, after.layout, after.bytes) != 0)
    if was.find(pointer) is some(i) {
      link_is_kept(before.links[i], pointer, contents, before, after)
    }
  }
}

proof fn link_is_kept(
  link: Link,
  pointer: Pointer,
  contents: Catalog,
  before: Image,
  after: Image,
) {
  require is_whole(pointer, contents) and contents.base > 0
  require link.describes(pointer, contents, before.layout, before.bytes)
  require link.describes(pointer, contents, after.layout, after.bytes)
  claim rules.keeps_pointer(pointer, contents, before, after.layout, after.bytes)

  prove is_byte(contents, link.target, link.target_offset)
  prove link.address(contents, before.layout)
    == rules.address_of(contents, before.layout, link.target, link.target_offset, link.is_end)
  prove link.address(contents, after.layout)
    == rules.address_of(contents, after.layout, link.target, link.target_offset, link.is_end)
}

proof fn no_byte_is_shared(contents: Catalog, layout: Layout) {
  require contents.is_sound() and layout.keeps_apart(contents.parts)
  claim rules.shares_no_byte(contents, layout)
}
