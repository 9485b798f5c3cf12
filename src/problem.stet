// The reasons for refusing a contract or an event.

pub table Problem | message: Str {
  released_twice  | "the episode has already been released"
  not_released    | "the episode hadn't been released by that day"
  counted_twice   | "the episode already has downloads for that day, so this needs a recount"
  future_day      | "a recount can't be for a later day than its own date"
  too_large       | "the total is too large to count"
  too_far         | "the refund would be due after the year 9999"
}
