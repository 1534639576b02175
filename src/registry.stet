// Keeps track of which node has which handle, as overlays are merged into a tree.
import ./renumbering { Verdict }
import ./section { Section }
import ./tree { Role, Tree, max_handle }

pub type Handle = u32 where 1 <= it <= max_handle

// For each handle in one listing, the path of the node that has it there.
pub type Owners = Map<Handle, Text>

pub type Registry {
  pub readonly handles: Map<Text, Handle> = Map(),  // by the node's path
  pub readonly highest: u32 = 0,                    // or 0 if there are none
}

pub fn Registry.new(base: Owners) -> Registry {
  var registry = Registry {}
  for handle, path in base { registry.add_if_new(path, handle) }
  registry
}

fn Registry.add_if_new(edit self, path: Str, handle: Handle) {
  if @handles.has(path) { return }
  @handles[path] = handle
  @highest = max(@highest, handle)
}

// Adds the overlay's handles, moved up by the highest so far, unless one doesn't fit. A node that
// already has a handle keeps it, so the overlay's numbers for that node don't have to fit.
pub fn Registry.add_overlay(
  edit self,
  overlay: Tree,
  owners: Owners,
  fast: fn(take Section, u32) -> Section?,
) -> Verdict {
  moving = @cells_that_move(overlay, owners)
  outcome = renumbering.renumber(@highest, moving, fast)
  if outcome.overlay is some(moved) {
    for at, number in moving.table { @add_if_new(owners[number], moved.table[at]) }
  }

  Verdict { fits: outcome.overlay is not none, routines_agree: outcome.routines_agree }
}

fn Registry.cells_that_move(self, overlay: Tree, owners: Owners) -> Section {
  var roles = List<Role>(), table = List<u32>()
  for at, role in overlay.roles {
    if role is :number or @handles.has(owners[overlay.cells[at]]) { continue }
    roles.push(role)
    table.push(overlay.cells[at])
  }

  Section(roles, table)
}

// Gives the next handle to each of these nodes that has none, in order, and returns the ones that
// got one. Returns none if the handles run out.
pub fn Registry.give_handles(edit self, paths: [Str]) -> List<Text>? {
  var given = List<Text>()
  for path in paths {
    if @handles.has(path) { continue }
    @add_if_new(path, try Handle.of(@highest + 1))
    given.push(path)
  }

  given
}
