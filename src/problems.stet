// Why a district's records can be refused.

pub table Reason   | message: Str {
  no_rate          | "no rate is in force for this kind of home"
  no_area          | "its rate is by the square foot, so it needs square_feet"
  no_earlier_area  | "its rate is by the square foot, so its earlier design needs square_feet"
  repeated_rate    | "there are two rates for this kind of home from this day"
  unknown_zone     | "its zone isn't in the rules"
  unknown_home     | "the home isn't in any of the permit's plans"
  no_homes         | "its list of homes is empty"
  repeated_home    | "the home is named twice"
  unknown_was      | "its `was` isn't in the plan just before"
  repeated_was     | "another home has the same `was`"
  id_was_used      | "its new id was in an earlier plan"
  id_is_retired    | "that's the old id of a home that was renumbered"
  repeated_sale    | "one home can't be sold twice on one day"
  no_plan          | "it has no plan"
  deadline_too_far | "its deadline would be after the year 9999"
  bounce_too_early | "it can't have bounced before its own date"
  refund_too_early | "it was paid before any such refund could be due"
  refund_too_large | "it's more than the payment had left to refund for that reason"
  refund_was_spent | "that money was spent; if it was paid back even so, set despite_spending"
  needs_home       | "the homes' owners are owed more, so it needs the home that it was for"
  too_large        | "an amount is too large to work with"
}

// `place` names the record that's at fault.
pub data Problem { place: Text, reason: Reason }

pub Problem is Shown {
  fn text(self) -> Text { "{@place}: {@reason.message}" }
}

pub fn Problem.in_permit(self, id: Str) -> Problem {
  Problem { ..self, place: "permit {id}, {@place}" }
}
