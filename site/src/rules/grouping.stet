// Splits ids into the groups that a list of links joins. It knows nothing of the program's rules.
import ./person { Id }

pub data Link { a: Id, b: Id }

// Ids that have the same label are in the same group.
pub type Labels = Map<Id, Id>

pub spec fn keeps_together(labels: Labels, links: [Link]) -> Bool {
  every link in links { labels.get(link.a) == labels.get(link.b) }
}

pub spec fn no_link_crosses(side: SpecSet<Id>, links: [Link]) -> Bool {
  every link in links { side.has(link.a) == side.has(link.b) }
}

// However the ids are put on two sides with no link between them, each is on its label's side. So
// nobody is in a group without a chain of links to the rest of it.
pub spec fn joins_only_linked(labels: Labels, links: [Link]) -> Bool {
  every side: SpecSet<Id> {
    if no_link_crosses(side, links) {
      every id, label in labels { side.has(id) == side.has(label) }
    }
  }
}

pub fn label_groups(ids: [Id], links: [Link]) -> Labels {
  proved require every link in links { ids.has(link.a) and ids.has(link.b) }
  claim every id in ids { result.has(id) }
  claim keeps_together(result, links)
  claim joins_only_linked(result, links)

  var labels = Map.of(ids, id => (id, id))
  for at, link in links {
    // Merging two groups leaves nobody without a label.
    invariant every id in ids { labels.has(id) }

    // Merging two groups never undoes an earlier link.
    invariant keeps_together(labels, links[..at])

    // Groups are only merged across a link.
    invariant joins_only_linked(labels, links)

    kept = labels.get(link.a) else panic("every id has a label")
    dropped = labels.get(link.b) else panic("every id has a label")
    labels = relabeled(labels, dropped, kept)
  }

  labels
}

fn relabeled(labels: Labels, from: Id, to: Id) -> Labels {
  claim every id: Id {
    result.get(id) == if labels.get(id) == from { some(to) } else { labels.get(id) }
  }

  var changed = Map<Id, Id>()
  for id, label in labels {
    changed[id] = if label == from { to } else { label }
  }

  changed
}
