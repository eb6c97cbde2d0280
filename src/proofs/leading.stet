part of leading

proof fn chain_leads(links: [Link], chain: Chain, source: Int, target: Int) {
  claim if is_chain(links, chain.steps, source, target) { leads(links, source, target) }
}

pub proof fn leads_to_itself(links: [Link], lot: Int) { claim leads(links, lot, lot) }

pub proof fn leads_on(links: [Link], source: Int, link: Link) {
  claim if links.has(link) and leads(links, source, link.source) {
    leads(links, source, link.target)
  }

  prove every chain: Chain {
    if links.has(link) and is_chain(links, chain.steps, source, link.source) {
      leads(links, source, link.target)
    }
  } by {
    chain_leads(links, Chain { steps: chain.steps + [link] }, source, link.target)
  }

  unfold leads(links, source, link.source)
}

proof fn chain_stays_inside(
  links: [Link],
  is_inside: fn(Int) -> Bool,
  steps: [Link],
  source: Int,
  target: Int,
) {
  require every link in links {
    if is_inside(link.source) { is_inside(link.target) }
  }

  require is_inside(source), is_chain(links, steps, source, target)
  claim is_inside(target)

  if steps.last() is some(last) {
    chain_stays_inside(links, is_inside, steps[..steps.size - 1], source, last.source)
  }
}

// If no link leaves a set of lots, no chain does.
pub proof fn stays_inside(links: [Link], is_inside: fn(Int) -> Bool, source: Int, target: Int) {
  require every link in links {
    if is_inside(link.source) { is_inside(link.target) }
  }

  claim if is_inside(source) and leads(links, source, target) { is_inside(target) }

  prove every chain: Chain {
    if is_inside(source) and is_chain(links, chain.steps, source, target) { is_inside(target) }
  } by {
    chain_stays_inside(links, is_inside, chain.steps, source, target)
  }
}

pub proof fn leads_through(links: [Link], source: Int, middle: Int, target: Int) {
  claim if leads(links, source, middle) and leads(links, middle, target) {
    leads(links, source, target)
  }

  prove every link in links {
    if leads(links, source, link.source) { leads(links, source, link.target) }
  } by {
    leads_on(links, source, link)
  }

  stays_inside(links, lot => leads(links, source, lot), middle, target)
}

pub proof fn link_leads(links: [Link], link: Link) {
  claim if links.has(link) { leads(links, link.source, link.target) }

  leads_on(links, link.source, link)
}

pub proof fn still_leads(fewer: [Link], more: [Link], source: Int, target: Int) {
  require every link in fewer { more.has(link) }
  claim if leads(fewer, source, target) { leads(more, source, target) }

  prove every link in fewer {
    if leads(more, source, link.source) { leads(more, source, link.target) }
  } by {
    leads_on(more, source, link)
  }

  leads_to_itself(more, source)
  stays_inside(fewer, lot => leads(more, source, lot), source, target)
}

pub proof fn any_leads_on(links: [Link], sources: [u32], link: Link) {
  require links.has(link), any_leads(links, sources, link.source)
  claim any_leads(links, sources, link.target)

  prove every source in sources {
    if leads(links, source, link.source) { leads(links, source, link.target) }
  } by {
    leads_on(links, source, link)
  }
}

pub proof fn leads_back(links: [Link], others: [Link], source: Int, target: Int) {
  require are_mirrored(links, others)
  claim if leads(links, source, target) { leads(others, target, source) }

  prove every other in others {
    if leads(others, other.target, source) { leads(others, other.source, source) }
  } by {
    leads_through(others, other.source, other.target, source)
  }

  leads_to_itself(others, source)
  stays_inside(links, lot => leads(others, lot, source), source, target)
}
