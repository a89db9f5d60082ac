// Lets a call skip the pages that have nothing for it, when it's near the last insertion.
part of tree

// The page that the last insertion started from, and a part of it where no page above has a curve
// that's needed. Any call within that part can start there too.
type Finger { page: Size, quiet: Window }

fn root_finger(last: u64) -> Finger { Finger { page: root, quiet: Window { first: 0, last } } }

// Moves the finger down past each page that has nothing needed in a window, and returns the page
// that it stops at. An insertion that starts there changes no page above it, so the finger stays
// true.
simd fn Tree.aim(edit self, need: Window) -> Size {
  proved require need.is_within(@ledger.last)
  claim identical(self, Tree { ..old self, finger: @finger }) and @can_start(result, need)
  claim @keeps(old self) and @is_coarse() == (old self).is_coarse()

  if not @finger.quiet.contains(need) { @finger = root_finger(@ledger.last) }
  level = need.level()
  var shift: Shift = @pages[@finger.page].shift
  loop {
    invariant @finger.page < @pages.size and shift == @pages[@finger.page].shift
    invariant @pages[@finger.page].covers(@finger.quiet)
      and @finger.quiet.contains(need)
      and @finger.is_true(@pages)
    decreases shift

    here = @pages[@finger.page]
    slot = slot_of(need.first, shift)
    child = here.children[slot]
    if child == no_child or level > shift or here.has_pieces(slot) { return @finger.page }

    proof follow_link(self, @finger.page, need)
    proof page.slot_offsets(here, need.first)
    within = @finger.quiet.overlap(node_around(need.first, shift, @ledger.last))
    proof window.parts_are_lower(within, node_at(need.first, shift, @ledger.last))
    quiet = here.quiet_around(need, within) else return @finger.page
    proof finger_moves_down(self, Finger { page: child, quiet })
    @finger = Finger { page: child, quiet }
    shift -= page_levels
  }
}

// A shortcut for curves that come in order, most of which join a leaf in the finger's page.
inline fn Tree.room_at_finger(self, need: Window, applies_throughout: Bool) -> Room? {
  proved require not need.is_empty()
  claim if result is some(room) {
    @can_enter(@finger.page, need)
      and @pages[@finger.page].is_room_for(room, need, applies_throughout)
  }

  if not @finger.quiet.contains(need) { return none }
  here = @pages[@finger.page]
  slot = slot_of(need.first, here.shift)
  if need.level() > here.shift
      or here.shift == 0
      or here.children[slot] != no_child
      or not here.has_pieces(slot) {
    return none
  }

  here.find_room(need, applies_throughout)
}
