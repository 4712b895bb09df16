// Works out how many copies of an edition a term can count on.
import time { Date }

// A copy that's damaged, on loan or both. Each has one record, so none is taken off twice.
pub data ListedCopy { is_damaged: Bool = false, due: Date? = none }

// The copies that aren't listed are on the shelf, in good condition. `replaced_by` is the position
// of another edition of the title.
pub data Edition {
  name: Text,
  owned: u32,
  listed: List<ListedCopy> = [],
  replaced_by: Size? = none,
} where listed.size <= owned

pub type Status = available | damaged | overdue | due_too_late

pub fn ListedCopy.status(self, today: Date, term_start: Date) -> Status {
  if @is_damaged { return :damaged }
  due = @due else return :available
  if due < today { :overdue } else if due < term_start { :available } else { :due_too_late }
}

pub fn Edition.count_listed(self, status: Status, today: Date, term_start: Date) -> Size {
  @listed.count(each => each.status(today, term_start) == status)
}

spec fn is_back_in_time(listed: ListedCopy, today: Date, term_start: Date) -> Bool {
  if listed.due is some(due) { today <= due and due < term_start } else { true }
}

pub fn Edition.available(self, today: Date, term_start: Date) -> Size {
  claim result
    == @owned
      - @listed.count(each => each.is_damaged or not is_back_in_time(each, today, term_start))

  // Whatever the dates are, a term never counts on more undamaged copies than the school has.
  claim result <= @owned - @listed.count(each => each.is_damaged)

  @owned - @listed.size + @count_listed(:available, today, term_start)
}
