// The answer that nobody else here is a child's parent.
part of draft

// Records "Nobody else" of these people, or takes it back if there are none. It does nothing while
// a parent is ticked.
pub fn Draft.rule_out_parents(edit self, child: Id, offered: List<Id>) {
  if not @has_ticked_parent(child) { @set_not_parents(child, offered) }
}

fn Draft.set_not_parents(edit self, child: Id, not_parents: List<Id>) {
  claim @people.size == (old @people).size and every at, was in old @people {
    @people[at] == if was.id == child { Person { ..was, not_parents } } else { was }
  }

  @update(child, person => person.not_parents = not_parents)
}
