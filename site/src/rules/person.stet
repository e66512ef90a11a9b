// One person's answers, and the rules that need nobody else's.
import json { Json }
import ./pay { Income }

pub const adult_age = 18
pub const working_age = 16
pub const independent_age = 22  // From this age, living with a parent no longer joins you to them.
pub const nights_in_fortnight = 14

pub type Id = Int
pub type Age = Int where 0 <= it <= 125
pub type Night = Int where 0 <= it < nights_in_fortnight

// Whether a child sleeps here on each night of a usual two weeks, starting on a Monday.
pub type Fortnight = [Bool; nights_in_fortnight]

pub fn fortnight_of(nights_here: [Int]) -> Fortnight {
  var fortnight = [false; nights_in_fortnight]
  for night in nights_here { fortnight[night] = true }
  fortnight
}

// An answer that's none hasn't been given yet. One that no longer applies is kept, and ignored.
pub data Person {
  key id: Id,
  name: Text,
  age: Age,
  nights: Fortnight? = none,
  is_registered_here: Bool? = none,  // Whether a child's school or doctor has this address.
  not_parents: List<Id> = [],        // Who was offered as a parent when "Nobody else" was chosen.
  caregiver: Id? = none,
  basket: Int? = none,        // Adults who have the same basket buy food together.
  shops_alone: Bool = false,  // Their own answer, which stands unless an adult has joined them.
  is_in_school: Bool? = none,
  incomes: List<Income> = [],
  has_no_income: Bool = false,
}

pub Person is Json

pub fn Person.is_adult(self) -> Bool { @age >= adult_age }

pub fn Person.nights_here(self) -> Int? {
  claim if @nights is some(marked) {
    result == marked.count(it => it == true)
  } else {
    result is none
  }

  nights = try @nights
  nights.count(is_here => is_here)
}

pub fn Person.splits_nights_evenly(self) -> Bool { @nights_here() == nights_in_fortnight / 2 }

// A child is taken to live here until the answers say otherwise.
pub fn Person.lives_here(self) -> Bool {
  claim if @age >= 18 or @nights is none { result }
  claim if @age < 18 and @nights_here() is some(nights) {
    result == (nights >= 8 or (nights == 7 and @is_registered_here != false))
  }

  if @is_adult() { return true }
  here = @nights_here() else return true
  away = nights_in_fortnight - here
  if here == away { @is_registered_here else true } else { here > away }
}

// An adult counts as living here, even if the nights that were marked for them as a child say that
// they're away half the time or more.
pub fn Person.may_sleep_elsewhere(self) -> Bool {
  claim result == (@age >= 18 and @nights_here() is some(marked) and marked <= 7)

  @is_adult() and @nights_here() is some(here) and here <= nights_in_fortnight / 2
}

// If both of a child's homes apply, exactly one of them counts the child.
pub proof fn a_child_counts_in_one_home(here: Person, there: Person) {
  require here.age < 18 and there.age < 18
  require here.nights_here() is some(nights) and there.nights_here() == 14 - nights
  require here.is_registered_here is some(is_here) and there.is_registered_here == (not is_here)
  claim here.lives_here() != there.lives_here()
}

pub fn Person.is_asked_about_school(self) -> Bool { working_age <= @age < adult_age }

// Whether this person's income counts toward their household's.
pub fn Person.is_earner(self) -> Bool {
  claim result == (@age >= 18 or (@age >= 16 and @is_in_school == false))

  @is_adult() or (@is_asked_about_school() and @is_in_school == false)
}

// A new answer to one of the questions about a person.
pub type Answer =
  | name_and_age(Text, Age)
  | nights(Fortnight)
  | night(Night, Bool)
  | registered_here(Bool)
  | caregiver(Id)
  | in_school(Bool)
  | no_income(Bool)
  | income(Income)
  | income_removed(Int)

// `now` has this answer, and every other one that `was` has.
pub spec fn differs_only_by(answer: Answer, was: Person, now: Person) -> Bool {
  match answer {
    :name_and_age(name, age) => now == Person { ..was, name, age }
    :nights(nights) => now == Person { ..was, nights }
    :night(night, is_here) => now.nights is some(nights)
      and now == Person { ..was, nights }
      and every at in 0..14 {
        nights[at] == if at == night { is_here } else { was.nights is some(before) and before[at] }
      }
    :registered_here(is_here) => now == Person { ..was, is_registered_here: is_here }
    :caregiver(caregiver) => now == Person { ..was, caregiver }
    :in_school(is_in_school) => now == Person { ..was, is_in_school }
    :no_income(has_no_income) => now == Person { ..was, has_no_income }
    :income(income) => now == Person { ..was, incomes: now.incomes, has_no_income: false }
      and now.incomes.has(income)
      and now.incomes.count(it => it.id == income.id)
        == max(1, was.incomes.count(it => it.id == income.id))
      and now.incomes.filter(it => it.id != income.id)
        == was.incomes.filter(it => it.id != income.id)
    :income_removed(id) => now == Person { ..was, incomes: now.incomes }
      and now.incomes == was.incomes.filter(it => it.id != id)
  }
}

pub fn Person.record(edit self, answer: Answer) {
  claim differs_only_by(answer, old self, self)

  match answer {
    :name_and_age(name, age) => (@name, @age) = (name, age)
    :nights(nights) => @nights = nights
    :night(night, is_here) => {
      var nights = @nights else [false; nights_in_fortnight]
      nights[night] = is_here
      @nights = nights
    }
    :registered_here(is_here) => @is_registered_here = is_here
    :caregiver(adult) => @caregiver = adult
    :in_school(is_in_school) => @is_in_school = is_in_school
    :no_income(has_none) => @has_no_income = has_none
    :income(income) => @save_income(income)
    :income_removed(id) => @incomes.retain(income => income.id != id)
  }
}

// Adds an income, or replaces the one that has its id.
pub fn Person.save_income(edit self, income: Income) {
  @has_no_income = false
  match @incomes.find_where(other => other.id == income.id) {
    some(at) => @incomes[at] = income
    none => @incomes.push(income)
  }
}

// Erases the answers that name someone who has been removed.
pub fn Person.forget(edit self, other: Id) {
  claim has_forgotten(other, old self, self)

  if @caregiver == other { @caregiver = none }
  @not_parents.retain(id => id != other)
}

// `now` has every answer that `was` has, but for those that name `other`.
pub spec fn has_forgotten(other: Id, was: Person, now: Person) -> Bool {
  now == Person { ..was, caregiver: now.caregiver, not_parents: now.not_parents }
    and now.caregiver == (if was.caregiver == other { none } else { was.caregiver })
    and now.not_parents == was.not_parents.filter(id => id != other)
}
