// Keeps track of which node has which handle, as overlays are merged into a tree.
import ./cells { Cells, Role, max_handle }
import ./renumbering { Verdict }
import ./section { Routine, Section }

pub type Handle = u32 where 1 <= it <= max_handle

// For each handle in one listing, the path of the node that has it there.
pub type Owners = Map<Handle, Text>

pub type Registry {
  pub readonly handles: Map<Text, Handle> = Map(),  // by the node's path
  pub readonly highest: u32 = 0,                    // or 0 if there are none
}
  // No two nodes share a handle.
  claim every path, handle in @handles {
    every other_path, other in @handles { path == other_path or handle != other }
  }

  claim every _, handle in @handles { 0 < handle <= @highest and handle < 0xffff_ffff }
  claim @highest == 0 or any _, handle in @handles { handle == @highest }

// Every node that had a handle still has the same one.
pub spec fn keeps_handles(before: Registry, after: Registry) -> Bool {
  every path, handle in before.handles { after.handles.get(path) == handle }
}

pub fn Registry.new(base: Owners) -> Registry {
  claim every path, handle in result.handles { base.get(handle) == path }
  claim every _, path in base { result.handles.has(path) }

  var registry = Registry {}
  for handle, path in base { registry.add_if_new(path, handle) }
  registry
}

fn Registry.add_if_new(edit self, path: Str, handle: Handle) {
  proved require @handles.has(path) or every _, other in @handles { other != handle }

  if @handles.has(path) { return }
  @handles[path] = handle
  @highest = max(@highest, handle)
}

// Adds the overlay's handles, moved up by the highest so far, unless one doesn't fit. A node that
// already has a handle keeps it, so the overlay's numbers for that node don't have to fit.
pub fn Registry.add_overlay(edit self, overlay: Cells, owners: Owners, fast: Routine) -> Verdict {
  claim keeps_handles(old self, self)

  // It's rejected exactly when a node that has no handle yet would get one that's too large.
  claim result.fits == every at, number in overlay.numbers {
    overlay.roles[at] is :number
      or has_owner_in(old self, owners, number)
      or number + old @highest < 0xffff_ffff
  }

  // Each node gets a handle, and a new one is what it had in the overlay, moved up.
  claim if result.fits {
    every at, number in overlay.numbers {
      overlay.roles[at] is :number or has_owner_in(self, owners, number)
    }
  }

  claim every path, handle in @handles {
    (old @handles).has(path)
      or any number, owner in owners { owner == path and handle == number + old @highest }
  }

  moving = @cells_that_move(overlay, owners)
  outcome = renumbering.renumber(@highest, moving, fast)
  if outcome.overlay is some(moved) {
    for at, number in moving.table {
      invariant every i in 0..at { has_owner_in(self, owners, moving.table[i]) }

      @add_if_new(owners[number], moved.table[at])
    }
  }

  Verdict { fits: outcome.overlay is not none, routines_agree: outcome.routines_agree }
}

// Whether the node that has this number in a listing has a handle in the registry.
spec fn has_owner_in(registry: Registry, owners: Owners, number: Int) -> Bool {
  Handle.of(number) is some(handle)
    and owners.get(handle) is some(path)
    and registry.handles.has(path)
}

fn Registry.cells_that_move(self, overlay: Cells, owners: Owners) -> Section {
  claim every at, number in overlay.numbers {
    overlay.roles[at] is :number or has_owner_in(self, owners, number) or result.table.has(number)
  }

  claim every entry in result.table {
    not has_owner_in(self, owners, entry)
      and any at, number in overlay.numbers { number == entry and overlay.roles[at] is not :number }
  }

  var roles = List<Role>(), table = List<u32>()
  for at, role in overlay.roles {
    if role is :number or @handles.has(owners[overlay.numbers[at]]) { continue }
    roles.push(role)
    table.push(overlay.numbers[at])
  }

  Section(roles, table)
}

// Gives the next handle to each of these nodes that has none, in order, and returns the ones that
// got one. Returns none if the handles run out.
pub fn Registry.give_handles(edit self, paths: [Str]) -> List<Text>? {
  claim keeps_handles(old self, self)

  // They only run out if the very last is taken, and a node still has none.
  claim (result is not none) == every path in paths { @handles.has(path) }
  claim if result is none { @highest == 0xffff_fffe }

  // Only these nodes get one, and no number is skipped.
  claim every path, _ in @handles { (old @handles).has(path) or paths.has(path) }
  claim @highest - old @highest == @handles.size - (old @handles).size
  claim if result is some(given) {
    given.size == @highest - old @highest and every n, path in given {
      @handles.get(path) is some(handle) and handle == old @highest + n + 1
    }
  }

  var given = List<Text>()
  for path in paths {
    if @handles.has(path) { continue }
    @add_if_new(path, try Handle.of(@highest + 1))
    given.push(path)
  }

  given
}
