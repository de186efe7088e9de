// A store's junctions, shortcuts and streets, read from its pages as they're needed.
import ./hierarchy { Shortcut }
import ./layout { Layout, Section }
import ./pager { Commit, Pager }
import ./records { LinkDown, Starts, StoredStreet }
import /src/road_map { Times }

pub type Store { pager: Pager, layout: Layout }

// Records `start..end` of a section.
pub data Span { start: Size, end: Size }

// A junction's `shortcuts` go up from it, and its `streets` are those whose lower end it is.
pub data Junction { shortcuts: Span, links_down: Span, streets: Span, name: Span }

pub fn Store.of(take pager: Pager) -> Store {
  plan = pager.with_page(layout.contents_page, bytes => Layout.decode(bytes))
  Store { pager, layout: plan }
}

pub fn Store.junction_count(self) -> Size { @layout.extent(:junction_index).count }

pub fn Store.street_count(self) -> Size { @layout.extent(:streets).count }

pub fn Store.shortcut_count(self) -> Size { @layout.extent(:shortcuts).count }

pub fn Store.page_count(self) -> Size { @pager.page_count() }

// Fails if any is damaged.
pub fn Store.read_every_page(edit self) {
  for number in 0..@page_count() { @pager.fetch(number) }
}

// Returns a record's page in the whole file, and its offset there.
inline fn Store.locate(self, section: Section, index: Size) -> (Size, Size) {
  require index < @layout.extent(section).count

  spot = section.spot(index)
  (@layout.extent(section).first_page + spot.page, spot.offset)
}

inline fn Store.record<T: Owned>(
  edit self,
  section: Section,
  index: Size,
  decode: fn([u8]) -> T,
) -> T {
  (number, offset) = @locate(section, index)
  @pager.with_page(number, bytes => decode(bytes[offset..offset + section.record_size]))
}

// Finds each page once, for all of the span's records that are on it.
inline fn Store.each_record(edit self, section: Section, span: Span, visit: fn([u8])) {
  var at = span.start
  while at < span.end {
    (number, offset) = @locate(section, at)
    count = min(span.end - at, section.per_page() - at % section.per_page())
    @pager.with_page(
      number,
      bytes => for i in 0..count {
        start = offset + i * section.record_size
        visit(bytes[start..start + section.record_size])
      },
    )

    at += count
  }
}

pub fn Store.junction(edit self, rank: u32) -> Junction {
  starts = @record(:junctions, rank, records.decode_starts)
  ends = @record(:junctions, Int(rank) + 1, records.decode_starts)
  Junction {
    shortcuts: Span { start: starts.shortcuts, end: ends.shortcuts },
    links_down: Span { start: starts.links_down, end: ends.links_down },
    streets: Span { start: starts.streets, end: ends.streets },
    name: Span { start: starts.name, end: ends.name },
  }
}

pub fn Store.shortcut(edit self, number: Size) -> Shortcut {
  @record(:shortcuts, number, records.decode_shortcut)
}

// Finds the record that begins with a rank, in a span that's sorted by that, and moves the span's
// start past it. The steps double, so a run of rising ranks costs little more than one pass.
inline fn Store.seek(edit self, section: Section, edit span: Span, rank: u32) -> Size? {
  var end = span.end, step = 1
  while span.start < end {
    probe = span.start + min(step - 1, (end - span.start) / 2)
    found = @record(section, probe, bytes => bytes.load_le32(0))
    if found > rank {
      end = probe
    } else {
      span.start = probe + 1
      if found == rank { return probe }
      step *= 2
    }
  }

  none
}

// Returns the number of the shortcut up to `upper`, among the rest of a junction's shortcuts.
pub fn Store.seek_shortcut(edit self, edit rest: Span, upper: u32) -> Size? {
  @seek(:shortcuts, edit rest, upper)
}

// Returns the number of the shortcut from `lower`, among the rest of a junction's links down.
pub fn Store.seek_link_down(edit self, edit rest: Span, lower: u32) -> Size? {
  @record(:links_down, try @seek(:links_down, edit rest, lower), records.decode_link).shortcut
}

pub fn missing_shortcut() -> never {
  panic("a street's ends have a shortcut, and so do any two upper neighbors of a junction")
}

pub fn Store.shortcut_between(edit self, lower: u32, upper: u32) -> Size {
  var row = @junction(lower).shortcuts
  @seek_shortcut(edit row, upper) else missing_shortcut()
}

pub inline fn Store.each_shortcut(edit self, span: Span, visit: fn(Shortcut)) {
  @each_record(:shortcuts, span, bytes => visit(records.decode_shortcut(bytes)))
}

pub fn Store.shortcuts(edit self, span: Span) -> List<Shortcut> {
  var row = List<Shortcut>()
  @each_shortcut(span, shortcut => row.push(shortcut))
  row
}

pub inline fn Store.each_link_down(edit self, span: Span, visit: fn(LinkDown)) {
  @each_record(:links_down, span, bytes => visit(records.decode_link(bytes)))
}

pub fn Store.street(edit self, number: u32) -> StoredStreet {
  @record(:streets, number, records.decode_street)
}

fn Store.name(edit self, span: Span) -> Text {
  var name = List<u8>()
  @each_record(:names, span, bytes => name.extend(bytes))
  name.into_text() else panic("names were UTF-8 when they were stored")
}

pub fn Store.junction_name(edit self, rank: u32) -> Text { @name(@junction(rank).name) }

pub fn Store.street_name(edit self, number: u32) -> Text {
  street = @street(number)
  @name(Span { start: street.name_start, end: street.name_end })
}

// Returns the junction's rank.
pub fn Store.find_junction(edit self, name: Str) -> u32? {
  @find_name(:junction_index, name, (edit store, rank) => store.junction_name(rank))
}

// Returns the street's number.
pub fn Store.find_street(edit self, name: Str) -> u32? {
  @find_name(:street_index, name, (edit store, number) => store.street_name(number))
}

fn Store.find_name<E>(
  edit self,
  index: Section,
  wanted: Str,
  name_of: fn(edit Store, u32) -> Text fails E,
) -> u32? {
  var low = 0, high = @layout.extent(index).count
  while low < high {
    middle = (low + high) / 2
    number = @record(index, middle, bytes => bytes.load_le32(0))
    name = name_of(edit self, number)
    if name == wanted { return number }
    if name < wanted { low = middle + 1 } else { high = middle }
  }

  none
}

fn Store.set_record(edit self, section: Section, index: Size, bytes: [u8]) {
  (number, offset) = @locate(section, index)
  @pager.write(number, offset, bytes)
}

pub fn Store.set_shortcut(edit self, number: Size, shortcut: Shortcut) {
  @set_record(:shortcuts, number, records.encode_shortcut(shortcut))
}

pub fn Store.set_street_times(edit self, number: u32, times: Times) {
  @set_record(:streets, number, records.encode_street(StoredStreet { ..@street(number), times }))
}

pub fn Store.commit(take self) -> Commit { @pager.commit() }

pub fn Store.close(take self) -> pager.Memory { @pager.close() }
