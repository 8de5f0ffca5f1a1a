// One bucket's records. They're kept in pages, because a list that doubles has to be copied as it
// grows, and leaves about as much memory unused as it fills.

// Pages start small, since most buckets stay that way.
const smallest_page = 256
const largest_page = 4096

// A record may run on from one page to the next.
pub type Pile {
  pub readonly size: Size = 0,
  page: List<u8> = [],
  room: Size = 0,  // what's left of `page`
  full_pages: List<List<u8>> = [],
}

pub fn Pile.new() -> Pile { Pile {} }

pub inline fn Pile.extend(edit self, packed: [u8]) {
  if packed.size > @room { return @extend_over_pages(packed) }
  @extend_page(packed)
}

inline fn Pile.extend_page(edit self, packed: [u8]) {
  @page.extend(packed)
  @room -= packed.size
  @size += packed.size
}

fn Pile.extend_over_pages(edit self, packed: [u8]) {
  var rest = packed
  while rest.size > @room {
    fitting = @room
    @extend_page(rest[..fitting])
    rest = rest[fitting..]
    @turn_page()
  }

  @extend_page(rest)
}

fn Pile.turn_page(edit self) {
  @room = (2 * @page.size).clamp(smallest_page, largest_page)
  if not @page.is_empty() { @full_pages.push(@page.take()) }
  @page.reserve_exact(@room)
}

// Starts fetching the memory where the next record will go.
pub inline fn Pile.prefetch(self) {
  @page.prefetch(@page.size)
  @page.prefetch(@page.size + 64)
}

// The earlier records and then the pile's, in one piece.
pub fn Pile.gather_after(self, earlier: [u8]) -> List<u8> {
  var packed = List<u8>()
  packed.reserve_exact(earlier.size + @size)
  packed.extend(earlier)
  for page in @full_pages { packed.extend(page) }
  packed.extend(@page)
  packed
}
