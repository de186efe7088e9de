// What a way stands for, and how ties between ways are settled.
import ./hierarchy { max_members }
import ./widths { Width }

// One of a group's streets, or the two shortcuts that meet at a lower
// junction. That's a member of one of the junction's links, or of its own group.
pub type Via = nothing | street(Int) | junction(link: Int, member: Int)

inline fn first_junction<W: Width>() -> Int { 1 << (8 * W.small - 1) }

// This stands for a junction's own group. It's also how many other links a junction can have.
pub inline fn own_link<W: Width>() -> Int { first_junction<W>() / max_members - 1 }

pub inline fn max_streets<W: Width>() -> Int { first_junction<W>() - 1 }

// Ties go to the lower number: to a street, and then to the junction of lowest precedence. So a
// shortcut depends only on the present times and not on their history, and streets that take no
// time never put a loop in a route. A blocked way has `nothing`, so no other blocked way replaces
// it.
pub inline fn Via.number<W: Width>(self) -> Int {
  claim if self is :junction(link, member) { result == junction_number<W>(link, member) }

  match self {
    :nothing => 0
    :street(street) => 1 + street
    :junction(link, member) => first_junction<W>() + link * max_members + member
  }
}

pub spec fn junction_number<W: Width>(link: Int, member: Int) -> Int {
  first_junction<W>() + link * max_members + member
}

pub inline fn via_of<W: Width>(number: Int) -> Via {
  if number >= first_junction<W>() {
    :junction((number - first_junction<W>()) >> 4, number & (max_members - 1))
  } else if number > 0 {
    :street(number - 1)
  } else {
    :nothing
  }
}
