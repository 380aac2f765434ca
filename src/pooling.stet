// Gathers the tallies into one pool for each aspect of each collapsed path.

import ./collapse { Collapsed, Placement }
import ./diff { Aspect, Site }
import ./evidence { Evidence }
import ./pool { Pool }
import ./promises { is_blameless }
import ./tally { Tally }

pub fn pools(evidence: Evidence, collapsed: Collapsed) -> Map<Site, Pool> {
  claim every site, _ in evidence.tallies { collapsed.placements.has(site.path) }
  claim every site, tally in evidence.tallies { is_pooled(site, tally, collapsed, result) }
  claim every shown, each in result {
    every part: Text? {
      if each.old_differed(part) > 0 { has_background(evidence, collapsed, shown, part) }
    }
  }

  claim if is_blameless(evidence) {
    every _, each in result { each.is_blameless() }
  }

  var found = Map<Site, Pool>()
  for site, tally in evidence.tallies {
    invariant every done, done_tally in evidence.tallies {
      _rest.has(done)
        or (collapsed.placements.has(done.path) and is_pooled(done, done_tally, collapsed, found))
    }

    invariant every shown, each in found {
      every part: Text? {
        if each.old_differed(part) > 0 { has_background(evidence, collapsed, shown, part) }
      }
    }

    invariant if is_blameless(evidence) {
      every _, each in found { each.is_blameless() }
    }

    placement = collapsed.placement(site) else continue
    edit each = found.get_or_insert_by(Site { path: placement.path, aspect: site.aspect }, () => {
      Pool { named_levels: collapsed.named_levels(placement.path) }
    })

    own_path = placement.own_path(site.aspect)
    each.add(tally, placement.path, if own_path == placement.path { none } else { own_path })
  }

  found
}

spec fn is_pooled(site: Site, tally: Tally, collapsed: Collapsed, found: Map<Site, Pool>) -> Bool {
  placement = collapsed.placed(site) else return true
  found.get(Site { path: placement.path, aspect: site.aspect }) is some(each)
    and each.new_differed(part_of(placement, site.aspect)) >= tally.new_differed
}

// The part of its pool by which a path is judged, or none for the whole.
pub spec fn part_of(placement: Placement, aspect: Aspect) -> Text? {
  own_path = if aspect is :presence { placement.for_presence } else { placement.for_contents }
  if own_path == placement.path { none } else { own_path }
}

// Whether the old copies disagreed anywhere in this part of a collapsed path.
pub spec fn has_background(
  evidence: Evidence,
  collapsed: Collapsed,
  shown: Site,
  part: Text?,
) -> Bool {
  any site, tally in evidence.tallies {
    site.aspect == shown.aspect
      and tally.old_differed > 0
      and collapsed.placed(site) is some(placement)
      and placement.path == shown.path
      and (part is none or part == part_of(placement, site.aspect))
  }
}
