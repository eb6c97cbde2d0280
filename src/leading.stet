// What it means for one lot to lead to another. The claims use these words, and none of it runs.

part proofs/leading

// Something of the lot `source` may have gone into the lot `target`. links.stet has the causes.
pub spec data Link { source: Int, target: Int, cause: Int }

pub spec data Chain { steps: List<Link> }

// Whether `steps` go from `source` to `target`, and are all among `links`.
pub spec fn is_chain(links: [Link], steps: [Link], source: Int, target: Int) -> Bool {
  last = steps.last() else return source == target
  last.target == target
    and links.has(last)
    and is_chain(links, steps[..steps.size - 1], source, last.source)
}

// A lot leads to itself, by a chain of no steps.
pub spec fn leads(links: [Link], source: Int, target: Int) -> Bool {
  opaque

  any chain: Chain { is_chain(links, chain.steps, source, target) }
}

pub spec fn any_leads(links: [Link], sources: [u32], target: Int) -> Bool {
  any source in sources { leads(links, source, target) }
}

// The links of all the numbers below `count`, in order.
pub spec fn gathered(count: Int, links_of: fn(Int) -> List<Link>) -> [Link] {
  claim every link: Link {
    result.has(link) == any number in 0..count { links_of(number).has(link) }
  }

  if count <= 0 { [] } else { gathered(count - 1, links_of) + links_of(count - 1) }
}

// Whether each of `links` has one in `others` that goes the opposite way.
pub spec fn are_mirrored(links: [Link], others: [Link]) -> Bool {
  opaque

  every link in links {
    any other in others { other.source == link.target and other.target == link.source }
  }
}
