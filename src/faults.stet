// What workers report about a message, and which reports count as the same fault.
import json { Json }

pub type Label = Text where not it.is_blank() and it.size <= 200
pub type Detail = Text where it.size <= 2_000

pub data WorkerError is Json { code: Label, field: Label?, detail: Detail? }
pub type WorkerErrors = List<WorkerError> where 1 <= it.size <= 100

// An error without its detail, which tends to quote values that differ in every message.
pub data Cause is Json { code: Text, field: Text? }

// A message's fault is the set of its errors' causes, so their order and repeats don't matter.
pub fn fault_of(errors: [WorkerError]) -> List<Cause> {
  // The store's rules and the routes both call this, so only this claim would notice a slip in it.
  claim every cause: Cause {
    result.has(cause)
      == any error in errors { error.code == cause.code and error.field == cause.field }
  }

  var causes = errors.map(error => Cause { code: error.code, field: error.field })
  causes.sort_by(cause => (cause.code[..], cause.field else ""))
  causes.dedup()
  causes
}
