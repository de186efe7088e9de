// News of changed times, on its way up to the junctions that depend on them.

// News for the junction of this depth, that one of its links has new times. It's a Source whose
// group is an address.
pub data Notice { depth: u32, group: Size, link: u32, column: u32, first: u32, end: u32 }

// waiting[depth] has the notices for the present group's ancestor of that depth.
pub type Mail { waiting: List<List<Notice>> = [], count: Int = 0 }
  claim @count == @waiting.sum(notices => notices.size)

pub fn Mail.new() -> Mail { Mail {} }

pub spec fn Mail.for_depth(self, depth: Int) -> [Notice] {
  if 0 <= depth < @waiting.size { @waiting[depth] } else { [] }
}

pub inline fn Mail.make_room(edit self, deepest: Int) {
  claim every depth: Int { @for_depth(depth) == (old self).for_depth(depth) }

  @waiting.grow_to(deepest + 1, [])
}

pub inline fn Mail.is_empty(self) -> Bool {
  claim if result {
    every depth: Int { @for_depth(depth).is_empty() }
  }

  @count == 0
}

pub inline fn Mail.at(self, depth: Int) -> [Notice] {
  claim result == @for_depth(depth)

  @waiting[depth]
}

pub inline fn Mail.post(edit self, notice: Notice) {
  claim every depth: Int {
    @for_depth(depth)
      == if depth == notice.depth {
        (old self).for_depth(depth) + [notice]
      } else {
        (old self).for_depth(depth)
      }
  }

  @waiting[notice.depth].push(notice)
  @count += 1
}

// Whether this is `before` without its notices for one depth.
pub spec fn Mail.is_without(self, before: Mail, gone: Int) -> Bool {
  every depth: Int {
    @for_depth(depth) == if depth == gone { [] } else { before.for_depth(depth) }
  }
}

pub inline fn Mail.discard(edit self, depth: Int) {
  claim @is_without(old self, depth)

  @count -= @waiting[depth].size
  @waiting[depth].clear()
}

pub fn Mail.take_all(edit self) -> List<Notice> {
  claim @is_empty()
  claim every depth: Int {
    every notice in (old self).for_depth(depth) { result.has(notice) }
  }

  var all = List<Notice>()
  for depth in 0..@waiting.size {
    all.extend(@waiting[depth])
    @waiting[depth].clear()
  }

  @count = 0
  all
}
