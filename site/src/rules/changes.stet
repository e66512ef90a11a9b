// Every change that the page can make to a draft, short of starting over. They're values, so that
// claims and generated tests cover just what the screens can do.
import ./bills { Bill, parts_of }
import ./costs { Cost, are_listed_for }
import ./draft { Draft }
import ./example
import ./kin { Kin }
import ./person { Answer, Id, Person, differs_only_by }
import ./relatives { has_ticked_parent, is_ticked_parent }

pub type Change =
  | add(Person)
  | remove(Id)
  | answer(Id, Answer)
  | relate(Id, Kin, Id)
  | unrelate(Id, Id)
  // This names those who were on the screen, since another tab may have added someone meanwhile.
  | rule_out_parents(Id, List<Id>)
  | make_single(Id)
  | shop_alone(Id)
  | shop_with(Id, Id)
  | save_bill(Bill)
  | remove_bill(Int)
  | address(Text)
  | phone(Text)
  | open_example

pub fn apply(edit draft: Draft, change: Change) {
  claim takes_effect(change, old draft, draft)

  // A change touches only the answer that it's about. So whoever stops counting because of it keeps
  // all of theirs.
  claim every was in (old draft).people {
    change == :remove(was.id) or any now in draft.people { keeps_answers(was, now, change) }
  }

  claim every was in (old draft).people {
    every now in draft.people {
      if now.id == was.id {
        (now.basket, now.shops_alone) == (was.basket, was.shops_alone)
          or may_change_meals(change, was, now, old draft)
      }
    }
  }

  claim every was in (old draft).people {
    every now in draft.people {
      if now.id == was.id {
        now.not_parents == ruled_out_after(change, was, old draft, draft)
      }
    }
  }

  // Nobody appears who wasn't added, and the example never joins a draft that has been started.
  claim every now in draft.people {
    (old draft).has(now.id)
      or change == :add(now)
      or (change == :open_example and (old draft).people.is_empty())
  }

  claim every a: Id {
    every b: Id {
      draft.kin(a, b) == (old draft).kin(a, b) or may_change_kin(change, a, b, old draft)
    }
  }

  claim every cost: Cost {
    draft.costs.has(cost) == has_cost_after(change, cost, old draft)
  }

  claim if not (old draft).people.is_empty() {
    (change is :address(_) or draft.address == (old draft).address)
      and (change is :phone(_) or draft.phone == (old draft).phone)
  }

  claim if (old draft).applicant() is some(applicant) {
    draft.applicant_id == applicant.id and draft.has(applicant.id)
  }

  match change {
    :add(person) => draft.add(person)
    :remove(id) => draft.remove(id)
    :answer(id, answer) => draft.record(id, answer)
    :relate(id, kin, other) => draft.relate(id, kin, other)
    :unrelate(id, other) => draft.unrelate(id, other)
    :rule_out_parents(child, offered) => draft.rule_out_parents(child, offered)
    :make_single(id) => draft.make_single(id)
    :shop_alone(id) => draft.shop_alone(id)
    :shop_with(id, other) => draft.shop_with(id, other)
    :save_bill(bill) => draft.save_bill(bill)
    :remove_bill(id) => draft.remove_bill(id)
    :address(address) => draft.address = address
    :phone(phone) => draft.phone = phone
    :open_example => if draft.people.is_empty() { draft = example.draft() }
  }
}

// What each change has to bring about, wherever it's allowed. There's no `else`, so that a new kind
// of change has to be given its line.
spec fn takes_effect(change: Change, before: Draft, after: Draft) -> Bool {
  match change {
    :add(person) => if not before.has(person.id) {
      after.people.has(person) and if before.applicant() is none { after.applicant_id == person.id }
    }
    :remove(id) => if before.applicant_id != id {
      (every now in after.people { now.id != id and now.caregiver != id })
        and every other: Id { after.kin(id, other) is none }
    }
    :answer(id, answer) => every was in before.people {
      if was.id == id {
        any now in after.people { differs_only_by(answer, was, now) }
      }
    }
    :relate(id, kin, other) => if are_two_people(id, other, before)
        and (kin != :partner or before.are_free_to_pair(id, other)) {
      after.kin(id, other) == kin
    }
    :unrelate(id, other) => after.kin(id, other) is none
    :rule_out_parents(id, offered) => if not has_ticked_parent(before, id) {
      every now in after.people {
        if now.id == id { now.not_parents == offered }
      }
    }
    :make_single(id) => every other: Id { after.kin(id, other) != :partner }
    :shop_alone(id) => every now in after.people {
      if now.id == id { now.shops_alone and now.basket is none }
    }
    :shop_with(id, other) => if are_two_people(id, other, before) {
      after.find(id) is some(mover)
        and after.find(other) is some(joined)
        and mover.basket is not none
        and mover.basket == joined.basket
        and not mover.shops_alone
    }
    :save_bill(bill) => if bill.can_be_saved_in(before) {
      parts_of(after.costs, bill.id) == bill.parts.filter(it => are_listed_for(it, before.people))
    }
    :remove_bill(id) => every cost in after.costs { cost.bill_id() != id }
    :address(address) => after.address == address
    :phone(phone) => after.phone == phone
    :open_example => if before.people.is_empty() { after == example.draft() }
  }
}

spec fn are_two_people(id: Id, other: Id, draft: Draft) -> Bool {
  id != other and draft.has(id) and draft.has(other)
}

spec fn keeps_answers(was: Person, now: Person, change: Change) -> Bool {
  match change {
    :answer(id, answer) if id == was.id => differs_only_by(answer, was, now)
    :remove(id) if was.caregiver == id => now == was
      or now == Person { ..was, caregiver: none, not_parents: now.not_parents }
    else => now == Person {
      ..was,
      basket: now.basket,
      shops_alone: now.shops_alone,
      not_parents: now.not_parents,
    }
  }
}

// "Nobody else" is refused while a parent is ticked, and is taken back by ticking or removing one.
// No other change touches it, except to forget someone who's removed.
spec fn ruled_out_after(change: Change, child: Person, before: Draft, after: Draft) -> [Id] {
  match change {
    :rule_out_parents(id, offered) if id == child.id and not has_ticked_parent(before, id) =>
      offered
    :relate(parent, :parent, id) | :relate(id, :child, parent)
      if id == child.id and is_ticked_parent(after, parent, id) => []
    :remove(id) if is_ticked_parent(before, id, child.id) => []
    :remove(id) if before.applicant_id != id => child.not_parents.filter(other => other != id)
    else => child.not_parents
  }
}

// A cost stays as it was saved until its bill is replaced or removed, or its payer or child is.
spec fn has_cost_after(change: Change, cost: Cost, before: Draft) -> Bool {
  match change {
    :save_bill(bill) if bill.id == cost.bill_id() and bill.can_be_saved_in(before) =>
      bill.parts.has(cost) and are_listed_for(cost, before.people)
    :remove_bill(id) if id == cost.bill_id() => false
    :remove(id) if before.applicant_id != id and (cost.payer == id or cost.child == id) => false
    :open_example if before.people.is_empty() => example.draft().costs.has(cost)
    else => before.costs.has(cost)
  }
}

// Only the mover's answer changes. Someone who is joined and has no basket is given an unused one.
spec fn may_change_meals(change: Change, was: Person, now: Person, before: Draft) -> Bool {
  match change {
    :shop_alone(id) | :shop_with(id, _) if id == was.id => true
    :shop_with(_, other) if other == was.id => was.basket is none
      and now.shops_alone == was.shops_alone
      and every person in before.people { person.basket != now.basket }
    else => false
  }
}

spec fn may_change_kin(change: Change, a: Id, b: Id, before: Draft) -> Bool {
  match change {
    :relate(id, _, other) | :unrelate(id, other) => (id, other) == (a, b) or (id, other) == (b, a)
    :make_single(id) => before.kin(a, b) == :partner and (id == a or id == b)
    :remove(id) => id == a or id == b
    :open_example => before.people.is_empty()
    else => false
  }
}
