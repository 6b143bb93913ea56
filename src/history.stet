// The record that a group keeps of each of its steps.
import json { Json }
import ./units { Note }

// Who takes a step, by name, and when.
pub data Signature { by: Text, at: Moment }

pub type Event =
  | submitted
  | trials_added
  | sent_back
  | trials_requested
  | setup_proposed
  | setup_agreed
  | setup_declined
  | accepted
  | rejected
  | withdrawn
  | funded
  | not_funded
  | trials_set_aside
  | revised

// `by` is none if the service took the step by itself.
pub data Entry is Json { event: Event, by: Text?, at: Moment, note: Note? = none }
