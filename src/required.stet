// The fields that a message must have before it can go back to the workers.
import json { Json, Tree }
import ./fields { Pointer, Problem, Reason }

pub type Kind = text | number | boolean | list | object
pub type Choices = List<Text> where 1 <= it.size <= 500

// With `each`, every item of that list needs the field. That doesn't require the list itself.
pub data RequiredField is Json { each: Pointer?, field: Pointer, kind: Kind?, one_of: Choices? }
  where one_of is none or kind is none or kind == :text, "can only have one_of if it's text"

pub type RequiredFields = List<RequiredField> where 1 <= it.size <= 100

// Returns the first problem with each required field, so it's empty if the message passes.
pub fn problems(message: Tree, required: [RequiredField]) -> List<Problem> {
  claim result.is_empty() == has_all(message, required)

  required.filter_map(wanted => wanted.problem(message))
}

fn RequiredField.problem(self, message: Tree) -> Problem? {
  claim (result is none) == is_met(self, message)

  list = @each else return Problem { field: @field, reason: try @shortfall(message) }
  :list(items) = try fields.filled(message, list)
    else return Problem { field: list, reason: :wrong_type }

  for index, item in items {
    if @shortfall(item) is some(reason) {
      return Problem { field: "{list}/{index}{@field}", reason }
    }
  }

  none
}

fn RequiredField.shortfall(self, object: Tree) -> Reason? {
  value = fields.filled(object, @field) else return :missing
  if value is :list(items) and items.is_empty() { return :missing }
  if @kind is some(kind) and not kind.fits(value) { return :wrong_type }
  choices = try @one_of
  if value is :text(text) and choices.has(text) { none } else { :not_allowed }
}

fn Kind.fits(self, value: Tree) -> Bool {
  match self {
    :text => value is :text(_)
    :number => value is :number(_)
    :boolean => value is :bool(_)
    :list => value is :list(_)
    :object => value is :object(_)
  }
}

// ## Terms for the claims

pub spec fn has_all(message: Tree, required: [RequiredField]) -> Bool {
  every wanted in required { is_met(wanted, message) }
}

spec fn is_met(wanted: RequiredField, message: Tree) -> Bool {
  list = wanted.each else return is_met_by(wanted, message)
  match fields.get(message, list) {
    none | some(:null) => true
    some(:text(text)) => text.is_blank()
    some(:list(items)) => every item in items { is_met_by(wanted, item) }
    else => false
  }
}

spec fn is_met_by(wanted: RequiredField, object: Tree) -> Bool {
  value = fields.get(object, wanted.field) else return false
  kind: Kind = match value {
    :null => return false
    :text(text) => if text.is_blank() { return false } else { :text }
    :list(items) => if items.is_empty() { return false } else { :list }
    :number(_) => :number
    :bool(_) => :boolean
    :object(_) => :object
  }

  (wanted.kind is none or wanted.kind == some(kind))
    and (if wanted.one_of is some(choices) {
      value is :text(text) and choices.has(text)
    } else {
      true
    })
}
