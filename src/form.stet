// Asks for values, and asks again until they're valid.
import ./basin { Name }
import ./dialog
import ./plant { Plant, Refusal }
import ./readings { Amount, Positive }
import ./report

// Returns none if the operator leaves it blank.
pub fn new_name(existing: Plant) -> Name? {
  loop {
    typed = dialog.ask("Name of the new basin")
    if typed.is_empty() { return none }

    if existing.has_name_like(typed) {
      Console.print(Refusal.name_taken.message)
    } else if Name.of(typed) is some(name) {
      return name
    } else {
      Console.print("A name can't have control characters in it.")
    }
  }
}

pub fn target_age(current: Positive?) -> Positive {
  ask("Target sludge age, days", current.map(age => report.amount(age)), positive_hint, positive)
}

const positive_hint = "Enter a number above 0, with at most 3 decimals."

fn positive(typed: Str) -> Positive? { Positive.of(try Amount.read(typed)) }

// A blank answer stands for `default`, which is shown in brackets.
fn ask<T: Owned>(label: Str, default: Text?, hint: Str, parse: fn(Str) -> T?) -> T {
  question: Text = if default is some(value) { "{label} [{value}]" } else { label }
  loop {
    typed = dialog.ask(question)
    answer = if typed.is_empty() and default is some(value) { value } else { typed }
    if parse(answer) is some(value) { return value }
    Console.print(hint)
  }
}
