// Goes through two lists of groups, and brings together those that have the same label.

import ./links { Link, label_to }
import ./sides { Group, Sides, is_grouping, left, nodes_of, right }

pub const no_nodes = Group { label: 0, start: 0, end: 0 }

// How many groups of each list have been passed.
pub type Matching { l: Int = 0, r: Int = 0 }

pub fn Matching.new() -> Matching { Matching {} }

pub fn Matching.is_done(self, lefts: [Group], rights: [Group]) -> Bool {
  @l == lefts.size and @r == rights.size
}

// Passes the next label that's in either list, and returns its group from each. A missing group is
// empty.
pub fn Matching.next(edit self, lefts: [Group], rights: [Group]) -> [Group; 2] {
  claim @follows(old self, lefts, rights, result)

  has_left = @r == rights.size or (@l < lefts.size and lefts[@l].label <= rights[@r].label)
  has_right = @l == lefts.size or (@r < rights.size and rights[@r].label <= lefts[@l].label)
  groups = [
    if has_left { lefts[@l] } else { no_nodes },
    if has_right { rights[@r] } else { no_nodes },
  ]

  @l += Int(has_left)
  @r += Int(has_right)
  groups
}

pub spec fn Matching.follows(
  self,
  earlier: Matching,
  lefts: [Group],
  rights: [Group],
  groups: [Group; 2],
) -> Bool {
  opaque
  (a, b) = (lefts.get(earlier.l), rights.get(earlier.r))
  (@l, groups[left])
      == (if a is some(group) and group.label <= (b?.label else group.label) {
        (earlier.l + 1, group)
      } else {
        (earlier.l, no_nodes)
      })
    and (@r, groups[right])
      == (if b is some(group) and group.label <= (a?.label else group.label) {
        (earlier.r + 1, group)
      } else {
        (earlier.r, no_nodes)
      })
}

// A label has been passed in both lists or in neither.
pub spec fn Matching.is_in_step(self, lefts: [Group], rights: [Group]) -> Bool {
  opaque
  0 <= @l <= lefts.size and 0 <= @r <= rights.size and every i, a in lefts {
    every j, b in rights {
      if a.label == b.label { (i < @l) == (j < @r) }
    }
  }
}

pub spec fn Matching.has_passed(self, lefts: [Group], label: Int?) -> Bool {
  opaque
  any at, group in lefts { at < @l and label == group.label }
}

pub spec fn Matching.has_passed_on_right(self, rights: [Group], label: Int?) -> Bool {
  opaque
  any at, group in rights { at < @r and label == group.label }
}

pub proof fn go_together(
  graphs: Sides,
  lefts: [Group],
  left_labels: [Link],
  rights: [Group],
  right_labels: [Link],
  earlier: Matching,
  later: Matching,
  groups: [Group; 2],
) {
  require is_grouping(graphs[left].members, lefts, left_labels)
  require is_grouping(graphs[right].members, rights, right_labels)
  require earlier.is_in_step(lefts, rights), later.follows(earlier, lefts, rights, groups)

  spec left_nodes = nodes_of(graphs[left].members, groups[left])
  spec right_nodes = nodes_of(graphs[right].members, groups[right])
  spec label = if left_nodes.is_empty() { groups[right].label } else { groups[left].label }
  claim later.is_in_step(lefts, rights)
  claim left_nodes.all_distinct(node => node) and right_nodes.all_distinct(node => node)
  claim every a in left_nodes { label_to(left_labels, a) == label }
  claim every b in right_nodes { label_to(right_labels, b) == label }
  claim every a: Int {
    every b: Int {
      if label_to(left_labels, a) == label_to(right_labels, b) {
        left_nodes.has(a) == right_nodes.has(b)
      }
    }
  }

  claim every a: Int {
    if later.has_passed(lefts, label_to(left_labels, a)) {
      left_nodes.has(a) or earlier.has_passed(lefts, label_to(left_labels, a))
    }
  }

  claim every b: Int {
    if later.has_passed_on_right(rights, label_to(right_labels, b)) {
      right_nodes.has(b) or earlier.has_passed_on_right(rights, label_to(right_labels, b))
    }
  }

  unfold is_grouping(graphs[left].members, lefts, left_labels)
}
