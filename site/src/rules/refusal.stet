// Why a change to the run was refused, in the words that the page shows.

pub table Refusal | reason: Str {
  night_has_begun | "Stars have been measured, so the site and the start can't change until a new run."
  beyond_cable    | "That would leave the telescope beyond its cable limit."
  time_has_passed | "More of the run than that has already gone."
  setup_is_newer  | "The setup was changed in another tab. Check it, and make your entry again."
  tour_is_newer   | "The tour has just changed, so nothing was recorded. Check the next star."
  record_is_newer | "The record was changed in another tab. Check it, and try again."
  already_counted | "That star has another visit that counts. Set that one aside first."
  not_listed      | "That star can't be next, since it's no longer in the list."
  star_is_counted | "That star can't be next, since it has already been measured."
  record_is_full  | "That star can't be next, since the record has reached “At most”."
  ends_after_run  | "That star can't be next, since its visit would end after the run."
  out_of_view     | "That star can't be next, since it would be too low, too high or hidden during its visit."
  cable_too_short | "That star can't be next, since either way around would pass a cable limit."
}
