// The draft is the page's only lasting state. Everything else is worked out from it.
import storage
import ./rules/changes { Change }
import ./rules/draft { Draft }
import ./rules/gaps
import ./rules/households { own_household }
import ./rules/person { Answer, Id, Person }
import ./rules/reasons { short_name }

live saved = storage.slot("draft", Draft())

pub live answers = @saved.value
pub live is_unreadable = @saved.is_unreadable
pub live people = @answers.in_order()
pub live household = own_household(@answers)
pub live open_questions = gaps.gaps(@answers)

pub fn name_of(someone: Person) -> Text { short_name(someone, @answers.people) }

pub fn change(made: Change) { @saved.change(it => changes.apply(edit it, made)) }

pub fn answer(id: Id, given: Answer) { change(:answer(id, given)) }

// Emptying the slot isn't enough. It leaves a draft that it couldn't read, and keeps copies of one
// that it couldn't read in full.
pub fn erase() {
  @saved.set(Draft())
  for name in ["draft", "draft.unread", "draft.replaced"] { _ = Storage.set(:local, name, none) }
}

// Ids are random, so that they say nothing about the order of entry and two tabs don't share one.
pub fn new_id() -> Id { Random.below(1 << 50) }
