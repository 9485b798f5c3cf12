// The reasons for refusing a contract or an event.

pub table Problem   | message: Str {
  released_twice    | "the episode has already been released"
  not_released      | "the episode hadn't been released by that day"
  counted_twice     | "the episode already has downloads for that day, so this needs a recount"
  future_day        | "a recount can't be for a later day than its own date"
  past_day          | "an episode can't be postponed to a day before the postponement's own date"
  too_large         | "the total is too large to count"
  too_far           | "the refund would be due after the year 9999"
  duplicate_promise | "another promise has the same id"
  spot_taken        | "the spot is already booked"
  same_episode      | "the campaign has another paid spot in that episode"
  out_of_order      | "the ledger already has an event with a later date"
  unknown_promise   | "no contract has that promise"
  already_released  | "the episode is already out, so its spots can't change"
  air_date_passed   | "the day that the spot airs by has passed"
  airs_too_late     | "the spot would air too late, when the refund is already due"
  not_offered       | "that spot isn't on offer for that promise"
  no_attempts_left  | "the contract allows no more replacements"
  not_booked        | "no promise has that spot"
  not_faulty        | "the spot has no faulty reading to fix"
  not_outstanding   | "that's more downloads than are outstanding"
  listed_twice      | "the same refund or waiver is already listed, so enter two real ones as one sum"
}

pub Problem is Shown {
  fn text(self) -> Text { @message }
}

// A problem, and the part of the input that has it.
pub data Refusal { subject: Subject, problem: Problem }

// The first event, and a campaign's first paid spot, are at position 0.
pub type Subject = promise(Text) | paid_spot(promise: Text, position: Size) | event(position: Size)

pub Refusal is Shown {
  fn text(self) -> Text {
    match @subject {
      :promise(id) => "promise {id}: {@problem.message}"
      :paid_spot(id, position) => "promise {id}, spots[{position}]: {@problem.message}"
      :event(position) => "history[{position}]: {@problem.message}"
    }
  }
}
