// A wish, turned into tests on seeds, which never generate a world.
//
// The layout test looks only at where sites are, for 64 seeds at once. It supposes that every site
// has its landmark, and that unknown bits fall the best way, so it passes every seed that matches.
// The exact test then looks at the terrain, just where the layout test left a chance.
import masks
import ./block { Block, Grounds, Lanes, lanes }
import ./sequence { Depth, low_mask }
import ./sites { Reach, SiteId }
import ./terrain { Seed, Terrain }
import ./wish { Amount, Clause, Thing, Wish }
import ./world

pub type Probe {
  known: u32,  // A mask of the seeds' bits that the layout test may look at.
  anchors: List<Anchor>,
}

// A site that could be the wish's anchor, with a need for each clause.
type Anchor { site: SiteId, grounds: Grounds, needs: List<Need> }

// `neighbors` are the sites whose regions are close enough to the anchor's to count. There are at
// most 16, so a count of them fits in a byte.
type Need { amount: Amount, neighbors: List<SiteId>, grounds: Grounds, across: Reach, down: Reach }

pub fn Probe.new(wished: Wish, depth: Depth) -> Probe {
  // The tightest clause is the likeliest to fail, and a "no" can't fail until terrain is known.
  clauses = wished.clauses.sorted_by(clause => (clause.amount is :no, clause.within))
  anchors = sites_for(wished.subject).map(site => Anchor {
    site,
    grounds: grounds_for(wished.subject),
    needs: clauses.map(clause => Need(clause, site, depth)),
  })

  Probe {
    known: low_mask(depth),
    anchors: anchors.filter(anchor => anchor.needs.all(need => need.has_enough_neighbors())),
  }
}

fn sites_for(thing: Thing) -> List<SiteId> {
  var found = List<SiteId>()
  if grounds_for(thing) == 0 { return found }
  for id, site in sites.all {
    if site.kind == thing.kind { found.push(id) }
  }

  found
}

// Returns the terrains on which a site has a landmark that fits.
fn grounds_for(thing: Thing) -> Grounds {
  var grounds: Grounds = 0
  for index, ground in Terrain.all {
    is_wished = thing.ground is none or thing.ground == ground
    if is_wished and world.can_stand(thing.kind, ground) { grounds |= 1 << index }
  }

  grounds
}

fn Need.new(clause: Clause, anchor: SiteId, depth: Depth) -> Need {
  // With no bits known, a site's box is its whole region.
  (region_across, region_down) = reaches(clause, anchor, 0)
  from = sites.all[anchor].box_corner(0, 0)
  neighbors = sites_for(clause.thing).filter(id => {
    to = sites.all[id].box_corner(0, 0)
    id != anchor and region_across.allows(from.x, to.x) and region_down.allows(from.y, to.y)
  })

  (across, down) = reaches(clause, anchor, depth)
  Need { amount: clause.amount, neighbors, grounds: grounds_for(clause.thing), across, down }
}

fn reaches(clause: Clause, anchor: SiteId, depth: Depth) -> (Reach, Reach) {
  // All the sites of a kind have the same slack.
  neighbor = sites.all.first_where(site => site.kind == clause.thing.kind)
    else panic("every kind has a site")
  (ours, theirs) = (sites.all[anchor].slack(low_mask(depth)), neighbor.slack(low_mask(depth)))
  (Reach(clause.within, ours.x, theirs.x), Reach(clause.within, ours.y, theirs.y))
}

fn Need.has_enough_neighbors(self) -> Bool {
  if @amount is :at_least(wanted) { @neighbors.size >= wanted } else { true }
}

// Returns false if the layout test would pass every seed, as it does if all of the clauses say
// "no".
pub fn Probe.has_layout_test(self) -> Bool {
  @anchors.all(anchor => anchor.needs.any(need => need.amount is :at_least(_)))
}

// Keeps the seeds whose known bits leave the wish a chance.
pub simd fn Probe.keep_possible(self, edit seeds: List<Seed>) {
  @keep_where(edit seeds, (edit _, _, passing) => passing)
}

// Keeps just the seeds that meet the wish.
pub simd fn Probe.keep_matching(self, edit seeds: List<Seed>) {
  require @known == u32.max_value()

  @keep_where(edit seeds, (edit block, anchor, passing) => meeting(edit block, anchor, passing))
}

// Keeps the seeds that have an anchor which passes the layout test, and then `refine`.
inline fn Probe.keep_where(
  self,
  edit seeds: List<Seed>,
  refine: fn(edit Block, Anchor, Lanes) -> Lanes,
) {
  var block = Block(@known), kept: Size = 0
  for first in 0..seeds.size by lanes {
    loaded = block.load(seeds[first..min(first + lanes, seeds.size)])
    var accepted: Lanes = 0
    for anchor in @anchors {
      passing = possible(edit block, anchor, loaded & ~accepted)
      if passing != 0 { accepted |= refine(edit block, anchor, passing) }
      if accepted == loaded { break }
    }

    while accepted != 0 {
      seeds[kept] = seeds[first + masks.first_set_bit(accepted)]
      kept += 1
      accepted = masks.clear_first_set_bit(accepted)
    }
  }

  seeds.truncate(kept)
}

// The layout test. Returns those of the lanes in which the anchor may have enough neighbors.
inline fn possible(edit block: Block, anchor: Anchor, among: Lanes) -> Lanes {
  var passing = among
  for need in anchor.needs {
    :at_least(wanted) = need.amount else break  // The "no" clauses come last.
    if passing == 0 { break }

    block.place(anchor.site)
    var near = [u8(0); lanes]
    for site in need.neighbors {
      block.place(site)
      for lane in 0..lanes {
        near[lane] +%= u8(block.may_be_near(lane, anchor.site, site, need.across, need.down))
      }
    }

    passing &= masks.bitmask_x64(lane => near[lane] >= u8(wanted))
  }

  passing
}

// The exact test. Returns those of the lanes in which the wish is met at this anchor.
inline fn meeting(edit block: Block, anchor: Anchor, among: Lanes) -> Lanes {
  block.survey(anchor.site)
  var passing = among & masks.bitmask_x64(lane => block.is_on(lane, anchor.site, anchor.grounds))
  for need in anchor.needs {
    var found = [u8(0); lanes]
    for site in need.neighbors {
      if passing == 0 { return 0 }

      // Terrain costs the most, so a site is only surveyed if it's near in a lane that matters.
      block.place(site)
      var is_near = [false; lanes]
      for lane in 0..lanes {
        is_near[lane] = block.may_be_near(lane, anchor.site, site, need.across, need.down)
      }

      if passing & masks.bitmask_x64(lane => is_near[lane]) == 0 { continue }

      block.survey(site)
      for lane in 0..lanes {
        found[lane] +%= u8(is_near[lane] & block.is_on(lane, site, need.grounds))
      }

      if need.amount is :no { passing &= masks.bitmask_x64(lane => found[lane] == 0) }
    }

    if need.amount is :at_least(wanted) {
      passing &= masks.bitmask_x64(lane => found[lane] >= u8(wanted))
    }
  }

  passing
}
