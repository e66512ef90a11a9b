// The answer that nobody else here is a child's parent, and the two changes that take it back.
// Whether it's needed, and who shows as ticked, is in relatives.stet.
part of draft

// Records "Nobody else" of these people, or takes it back if there are none. It does nothing while
// a parent is ticked.
pub fn Draft.rule_out_parents(edit self, child: Id, offered: List<Id>) {
  if not has_ticked_parent(self, child) { @set_not_parents(child, offered) }
}

// Ticking a parent takes back their child's "Nobody else".
fn Draft.take_back_nobody_else(edit self, parent: Id, child: Id) {
  if is_ticked_parent(self, parent, child) { @set_not_parents(child, []) }
}

// Removing a ticked parent does so for each of their children, since "Nobody else" may have been
// chosen while that parent counted at another home.
fn Draft.take_back_for_children_of(edit self, parent: Id) {
  claim @people.size == (old @people).size and every at, was in old @people {
    is_theirs = is_ticked_parent(old self, parent, was.id)
    @people[at] == if is_theirs { Person { ..was, not_parents: [] } } else { was }
  }

  children = @people.map(it => it.id).filter(id => is_ticked_parent(self, parent, id))
  for edit person in @people {
    if children.has(person.id) { person.not_parents = [] }
  }
}

fn Draft.set_not_parents(edit self, child: Id, not_parents: List<Id>) {
  claim @people.size == (old @people).size and every at, was in old @people {
    @people[at] == if was.id == child { Person { ..was, not_parents } } else { was }
  }

  @update(child, person => person.not_parents = not_parents)
}
