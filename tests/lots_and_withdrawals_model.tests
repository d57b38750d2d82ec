// Compares any series of lots and withdrawals with a plain model. The model starts from the ballot
// as it is before any lot, which model.tests checks.

import ballotorder { Ballot, Entry, LotError, WithdrawalError }
import random
import ./helpers { FewNames, ballot_of }

fn names_of(entry: Entry) -> Text { "{entry.surname_key}, {entry.given_key}" }

// Returns the index of this candidate and of each of their namesakes, from the top down.
fn namesakes(entries: [Entry], of: Entry) -> List<Int> {
  entries.filter(entry => names_of(entry) == names_of(of)).map(entry => Int(entry.index))
}

data Model { entries: List<Entry>, settled: List<Text> = [], withdrawn: List<Entry> = [] }

fn Model.groups(self) -> List<List<Int>> {
  var groups = List<List<Int>>()
  for entry in @entries {
    group = namesakes(@entries, entry)
    if group.size >= 2 and not @settled.has(names_of(entry)) { groups.push_unique(group) }
  }

  groups
}

fn Model.settle(edit self, lot: [Int]) -> Bool {
  group = @groups().first_where(each => each.sorted() == lot.sorted()) else return false
  drawn = lot.map(index => @entries.first_where(entry => entry.index == index) else panic("listed"))
  var next = 0
  for edit entry in @entries {
    if group.has(entry.index) {
      entry = drawn[next]
      next += 1
    }
  }

  @settled.push(names_of(drawn[0]))
  true
}

type Outcome = took_off(Entry) | refused(WithdrawalError)

fn Model.withdraw(edit self, index: Int) -> Outcome {
  if not (0 <= index < @entries.size + @withdrawn.size) {
    return :refused(:no_such_candidate(index))
  }

  leaving = @entries.filter(entry => entry.index == index)
  if leaving.is_empty() { return :refused(:already_withdrawn(index)) }
  @entries.retain(entry => entry.index != index)
  @withdrawn = (@withdrawn + leaving).sorted_by(entry => entry.index)
  :took_off(leaving[0])
}

// Whether a refusal names a fault that's really there.
fn is_true_of(problem: LotError, model: Model, lot: [Int]) -> Bool {
  if lot.first_where(index => model.withdrawn.any(entry => entry.index == index)) is some(index) {
    return problem == :withdrawn(index)
  }

  first = lot.first() else return problem == :empty
  member = model.entries.first_where(entry => entry.index == first)
    else return problem == :no_such_candidate(first)

  group = namesakes(model.entries, member)
  match problem {
    :empty | :withdrawn(_) => false
    :no_such_candidate(index) =>
      lot.has(index) and not model.entries.any(entry => entry.index == index)
    :in_no_group(index) => group == [index]
    :not_in_group(index) => lot.has(index) and not group.has(index)
    :repeated(index) => lot.count(each => each == index) > 1
    :missing(index) => group.has(index) and not lot.has(index)
    :already_settled(index) => index == first and model.settled.has(names_of(member))
  }
}

type Slip = no_slip | leave_out | add(u8) | substitute(u8)

// The model searches the whole list for each candidate at each step, so a long series is too slow.
type Steps = List<(u8, Slip)> where it.size <= 40

// Returns a lot for the group at this place, which may have a slip in it.
fn Model.lot_for(self, place: u8, slip: Slip, edit rng: random.Rng) -> List<Int> {
  member = @entries.get(place % (@entries.size + 1))
  var lot = member.map(entry => namesakes(@entries, entry)) else []
  if slip is :leave_out | :substitute(_) { lot.pop() }
  if slip is :add(index) | :substitute(index) { lot.push(@index_near_list(index)) }
  rng.shuffle(edit lot)
  lot
}

// Returns the index of any candidate who was entered, or one just outside the list.
fn Model.index_near_list(self, choice: u8) -> Int {
  choice % (@entries.size + @withdrawn.size + 2) - 1
}

fn settle_both(edit ballot: Ballot, edit model: Model, lot: [Int]) {
  is_good = model.settle(lot)
  var was_accepted = true
  ballot.settle(lot) catch problem {
    was_accepted = false
    expect is_true_of(problem, model, lot)
  }

  expect was_accepted == is_good
}

fn withdraw_from_both(edit ballot: Ballot, edit model: Model, index: Int) {
  outcome = Outcome.took_off(ballot.withdraw(index)) catch problem { Outcome.refused(problem) }
  expect outcome == model.withdraw(index)
}

fn expect_same(ballot: Ballot, model: Model) {
  expect ballot.entries == model.entries and ballot.withdrawn == model.withdrawn
  expect ballot.unsettled_groups().map(group => group.map(entry => Int(entry.index)))
    == model.groups()
  for pair in ballot.pairs() {
    are_namesakes = names_of(pair.above) == names_of(pair.below)
    is_settled = model.settled.has(names_of(pair.above))
    expect (pair.decision is :lot) == (are_namesakes and is_settled)
    expect (pair.decision is :unresolved) == (are_namesakes and not is_settled)
  }
}

test "any series of lots, good or bad, is handled as in the model" (
  names: FewNames,
  steps: Steps,
  seed: u16,
) {
  var ballot = ballot_of(names.map(name => name.text)), rng = random.new(seed)
  var model = Model { entries: ballot.entries }
  for (place, slip) in steps {
    settle_both(edit ballot, edit model, model.lot_for(place, slip, edit rng))
    expect_same(ballot, model)
  }
}

type Event = lot(u8, Slip) | withdrawal(u8)
type Events = List<Event> where it.size <= 40

test "any series of withdrawals and lots, good or bad, is handled as in the model" (
  names: FewNames,
  events: Events,
  seed: u16,
) {
  var ballot = ballot_of(names.map(name => name.text)), rng = random.new(seed)
  var model = Model { entries: ballot.entries }
  for event in events {
    match event {
      :lot(place, slip) =>
        settle_both(edit ballot, edit model, model.lot_for(place, slip, edit rng))
      :withdrawal(choice) =>
        withdraw_from_both(edit ballot, edit model, model.index_near_list(choice))
    }

    expect_same(ballot, model)
  }
}
