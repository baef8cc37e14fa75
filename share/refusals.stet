// Why a change to the frame isn't allowed, in the words that the carpenter is shown.
pub table Refusal  | message: Str {
  already_recorded | "That has already been recorded, so it wasn't counted again."
  not_laid_out     | "That hasn't been laid out yet, so there's nothing to check."
  own_layout       | "You laid this out, so someone else has to check it."
  not_checked      | "A cut can't be recorded until someone has checked the layout."
  not_cut          | "The mortise and the tenon both have to be cut before a test fit."
  not_recorded     | "That hasn't been recorded, so there's nothing to take back."
  built_on         | "Later work rests on that, and would have to be taken back first."
  not_yours        | "Only the person who recorded that, or a lead, can take it back."
  only_lead        | "Only a lead can do that."
  already_there    | "It's already there, so nothing has changed."
  would_not_stand  | "A lift can't go up before any lift that it hangs on."
  unknown          | "That isn't part of this barn."
}
