// Asks the operator questions, a whole line at a time.
import io
import system
import unicode

// Why a question wasn't answered.
pub type NoAnswer = input_ended

// The operator left at a menu, where nothing is half done.
pub data Quit {}

// Returns the index of the operator's choice.
pub fn choose(question: Str, choices: [Text]) -> Size {
  claim if succeeds { result < choices.size }

  Console.print(question)
  for at, choice in choices { Console.print("  {at + 1}. {choice}") }

  loop {
    typed = read_line() else fail Quit {}
    if typed.to_int() is some(number) and 1 <= number <= choices.size { return number - 1 }
    Console.print("Enter a number from 1 to {choices.size}.")
  }
}

// Returns the answer without the spaces around it.
pub fn ask(question: Str) -> Text {
  Console.print("{question}:")
  read_line() else fail NoAnswer.input_ended
}

// There's no default, so a stray blank line can't answer it.
pub fn confirm(question: Str) -> Bool {
  loop {
    Console.print("{question} [y/n]")
    typed = read_line() else fail NoAnswer.input_ended
    match typed.lower_ascii() {
      "y" | "yes" => return true
      "n" | "no" => return false
      else => Console.print("Enter y or n.")
    }
  }
}

// Prints lines that each end with a newline.
pub fn show(lines: Str) { Console.print(lines.trim_suffix("\n")) }

fn read_line() -> Text? {
  line = try io.read_stdin_line(system.no_limit)
  unicode.trim(line.utf8_lossy())
}
