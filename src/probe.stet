// A wish, turned into tests on seeds, which never generate a world.
//
// The layout test looks only at where sites are, for 64 seeds at once. It supposes that every site
// has its landmark, and that unknown bits fall the best way, so it passes every seed that matches.
// The exact test then looks at the terrain, just where the layout test left a chance.
import masks
import ./sequence { Depth, low_mask, max_depth }
import ./sites { Reach, SiteId, site_count }
import ./terrain { Seed, Tile }
import ./wish { Clause, Thing, Wish, steps_between }
import ./world

const lanes = 64

pub type Probe {
  subject: Thing,
  known: u32,  // A mask of the seeds' bits that the layout test may look at.
  anchors: List<Anchor>,
  layout_sites: List<SiteId>,  // The sites that the layout test has to place.
}

// A site that could be the wish's anchor, with a need for each clause.
type Anchor { site: SiteId, needs: List<Need> }

// `neighbors` are the sites whose regions are close enough to the anchor's to count.
type Need { clause: Clause, neighbors: List<SiteId>, across: Reach, down: Reach }

pub fn Probe.new(wished: Wish, depth: Depth) -> Probe {
  // The tightest clause is the likeliest to fail, and a "no" can't fail until terrain is known.
  clauses = wished.clauses.sorted_by(clause => (clause.amount is :no, clause.within))
  var anchors = List<Anchor>(), layout_sites = Set<SiteId>()
  for site in sites_for(wished.subject) {
    needs = clauses.map(clause => Need(clause, site, depth))
    if needs.any(need => need.neighbors.size < need.fewest()) { continue }
    for need in needs {
      if need.fewest() == 0 { continue }
      layout_sites.add(site)
      layout_sites.extend(need.neighbors)
    }

    anchors.push(Anchor { site, needs })
  }

  Probe {
    subject: wished.subject,
    known: low_mask(depth),
    anchors,
    layout_sites: layout_sites.keys(),
  }
}

fn sites_for(thing: Thing) -> List<SiteId> {
  var found = List<SiteId>()
  if thing.ground is some(ground) and not world.can_stand(thing.kind, ground) { return found }
  for id, site in sites.all {
    if site.kind == thing.kind { found.push(id) }
  }

  found
}

fn Need.new(clause: Clause, anchor: SiteId, depth: Depth) -> Need {
  // With no bits known, a site's box is its whole region.
  (region_across, region_down) = reaches(clause, anchor, 0)
  from = sites.all[anchor].box_corner(0, 0)
  neighbors = sites_for(clause.thing).filter(id => {
    to = sites.all[id].box_corner(0, 0)
    id != anchor and region_across.allows(from.x, to.x) and region_down.allows(from.y, to.y)
  })

  (across, down) = reaches(clause, anchor, depth)
  Need { clause, neighbors, across, down }
}

fn reaches(clause: Clause, anchor: SiteId, depth: Depth) -> (Reach, Reach) {
  // All the sites of a kind have the same slack.
  neighbor = sites.all.first_where(site => site.kind == clause.thing.kind)
    else panic("every kind has a site")
  (ours, theirs) = (sites.all[anchor].slack(low_mask(depth)), neighbor.slack(low_mask(depth)))
  (Reach(clause.within, ours.x, theirs.x), Reach(clause.within, ours.y, theirs.y))
}

fn Need.fewest(self) -> u8 {
  if @clause.amount is :at_least(count) { u8(count) } else { 0 }
}

// Keeps the seeds whose known bits leave the wish a chance.
pub simd fn Probe.keep_possible(self, edit seeds: List<Seed>) {
  @keep_where(edit seeds, (_, _) => true)
}

// Keeps just the seeds that meet the wish.
pub simd fn Probe.keep_matching(self, edit seeds: List<Seed>) {
  @keep_where(edit seeds, (anchor, seed) => @is_met_at(anchor, seed))
}

// Keeps the seeds that have an anchor which passes the layout test, and then `accepts`.
inline fn Probe.keep_where(self, edit seeds: List<Seed>, accepts: fn(Anchor, Seed) -> Bool) {
  var boxes = Boxes {}, kept = 0
  for first in 0..seeds.size by lanes {
    count = min(lanes, seeds.size - first)
    var prefixes = [u32(0); lanes]
    for lane, seed in seeds[first..first + count] { prefixes[lane] = u32.wrap(seed) }
    for id in @layout_sites { boxes.place(id, prefixes, @known) }

    all_lanes = u64.max_value() >> (lanes - count)
    var undecided = all_lanes
    for anchor in @anchors {
      each_lane(boxes.passing(anchor, undecided), lane => {
        if accepts(anchor, seeds[first + lane]) { undecided ^= u64(1) << lane }
      })

      if undecided == 0 { break }
    }

    each_lane(all_lanes ^ undecided, lane => {
      seeds[kept] = seeds[first + lane]
      kept += 1
    })
  }

  seeds.truncate(kept)
}

inline fn each_lane(mask: u64, visit: fn(Int)) {
  var remaining = mask
  while remaining != 0 {
    visit(masks.first_set_bit(remaining))
    remaining = masks.clear_first_set_bit(remaining)
  }
}

// The corner of each site's box, for the seed in each lane.
type Boxes {
  x: [[u8; lanes]; site_count] = [[0; lanes]; site_count],
  y: [[u8; lanes]; site_count] = [[0; lanes]; site_count],
}

inline fn Boxes.place(edit self, id: SiteId, prefixes: [u32; lanes], known: u32) {
  site = sites.all[id]
  for lane in 0..lanes {
    corner = site.box_corner(prefixes[lane], known)
    @x[id][lane] = corner.x
    @y[id][lane] = corner.y
  }
}

// Returns those of the lanes in which the anchor may have all the neighbors that it needs.
inline fn Boxes.passing(self, anchor: Anchor, among: u64) -> u64 {
  var passing = among
  for need in anchor.needs {
    fewest = need.fewest()
    if fewest == 0 or passing == 0 { break }  // The "no" clauses come last.

    var near = [u8(0); lanes]
    for id in need.neighbors {
      for lane in 0..lanes {
        is_allowed = need.across.allows(@x[anchor.site][lane], @x[id][lane])
          & need.down.allows(@y[anchor.site][lane], @y[id][lane])
        near[lane] +%= u8(is_allowed)  // There are at most 16 neighbors.
      }
    }

    passing &= masks.bitmask_x64(lane => near[lane] >= fewest)
  }

  passing
}

fn Probe.is_met_at(self, anchor: Anchor, seed: Seed) -> Bool {
  tile = sites.all[anchor.site].tile(u32.wrap(seed))
  stands(@subject, seed, tile) and anchor.needs.all(need => need.is_met(seed, tile))
}

fn Need.is_met(self, seed: Seed, anchor: Tile) -> Bool {
  var found = 0
  for id in @neighbors {
    tile = sites.all[id].tile(u32.wrap(seed))
    if steps_between(anchor, tile) > @clause.within or not stands(@clause.thing, seed, tile) {
      continue
    }

    found += 1
    :at_least(wanted) = @clause.amount else return false
    if found == wanted { return true }
  }

  @clause.amount is :no
}

fn stands(thing: Thing, seed: Seed, tile: Tile) -> Bool {
  ground = terrain.at(seed, tile)
  world.can_stand(thing.kind, ground) and (thing.ground is none or thing.ground == ground)
}
