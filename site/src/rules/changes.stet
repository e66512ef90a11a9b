// Every change that the page can make to a draft, short of starting over. They're values, so that
// claims and generated tests cover just what the screens can do.
import ./draft { Draft }
import ./example
import ./kin { Kin }
import ./person { Answer, Id, Person }

pub type Change =
  | add(Person)
  | remove(Id)
  | answer(Id, Answer)
  | relate(Id, Kin, Id)
  | unrelate(Id, Id)
  | make_single(Id)
  | shop_alone(Id)
  | shop_with(Id, Id)
  | address(Text)
  | phone(Text)
  | open_example

pub fn apply(edit draft: Draft, change: Change) {
  match change {
    :add(person) => draft.add(person)
    :remove(id) => draft.remove(id)
    :answer(id, answer) => draft.update(id, person => person.record(answer))
    :relate(id, kin, other) => draft.relate(id, kin, other)
    :unrelate(id, other) => draft.unrelate(id, other)
    :make_single(id) => draft.make_single(id)
    :shop_alone(id) => draft.shop_alone(id)
    :shop_with(id, other) => draft.shop_with(id, other)
    :address(address) => draft.address = address
    :phone(phone) => draft.phone = phone
    :open_example => if draft.people.is_empty() { draft = example.draft() }
  }
}
