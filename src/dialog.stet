// Asks the operator questions. A terminal gets menus and a line editor, and anything else gets
// plain lines.
import io
import screen_io { ScreenIo }
import system
import terminal { NoTerminal }
import unicode
import extra/prompt

// Why a question wasn't answered.
pub type NoAnswer = canceled | input_ended

// The operator left at a menu, or a signal is ending the program.
pub data Quit {}

// Returns the index of the operator's choice, or none if they backed out.
pub fn choose(question: Str, choices: [Text]) -> Size? {
  var menu = prompt.Menu.new("{question}:", choices)
  on_terminal(screen => with ScreenIo = screen {
    menu.select() catch _ { fail Quit {} }
  }) catch NoTerminal(_) {
    choose_by_number(question, choices)
  }
}

// Returns the answer without the spaces around it. The Up key recalls `history`, last first.
pub fn ask(question: Str, history: [Text] = []) -> Text {
  var input = prompt.Input.new("{question}: ", history)
  answer = on_terminal(screen => with ScreenIo = screen {
    input.read() catch _ { fail Quit {} }
  }) catch NoTerminal(_) {
    return ask_plainly("{question}:")
  }

  match answer {
    :text(typed) => unicode.trim(typed)
    :interrupted => fail NoAnswer.canceled
    :eof => fail NoAnswer.input_ended
  }
}

// There's no default, so a stray blank line can't answer it.
pub fn confirm(question: Str) -> Bool {
  claim before prompt.confirm(_, default) { default is none }

  // The answer is the one that was given to this question, on the terminal or on a plain line.
  claim if succeeds {
    (last prompt.confirm(question) returned pressed and result == pressed)
      or (last confirm_plainly(question) returned typed and result == typed)
  }

  on_terminal(screen => with ScreenIo = screen {
    prompt.confirm(question, none) catch _ { fail NoAnswer.canceled }
  }) catch NoTerminal(_) {
    confirm_plainly(question)
  }
}

// Prints lines that each end with a newline.
pub fn show(lines: Str) { Console.print(lines.trim_suffix("\n")) }

fn on_terminal<R: Owned>(question: fn(terminal.PromptIo) -> R fails NoAnswer | Quit) -> R {
  // Without this test, a prompt would turn to the keyboard when piped input ran out.
  if not Terminal.is_terminal(:input) { fail NoTerminal {} }

  // This interruption is a signal, which ends the program when main returns.
  terminal.prompt(question) catch screen_io.Interrupted(_) { fail Quit {} }
}

fn choose_by_number(question: Str, choices: [Text]) -> Size {
  Console.print(question)
  for at, choice in choices { Console.print("  {at + 1}. {choice}") }

  loop {
    typed = read_line() else fail Quit {}
    if typed.to_int() is some(number) and 1 <= number <= choices.size { return number - 1 }
    Console.print("Enter a number from 1 to {choices.size}.")
  }
}

fn confirm_plainly(question: Str) -> Bool {
  claim if succeeds {
    last read_line returned some(typed)
      and if result {
        typed.lower_ascii() is "y" | "yes"
      } else {
        typed.lower_ascii() is "n" | "no"
      }
  }

  loop {
    match ask_plainly("{question} [y/n]").lower_ascii() {
      "y" | "yes" => return true
      "n" | "no" => return false
      else => Console.print("Enter y or n.")
    }
  }
}

fn ask_plainly(question: Str) -> Text {
  Console.print(question)
  read_line() else fail NoAnswer.input_ended
}

fn read_line() -> Text? {
  claim if succeeds and result is some(typed) {
    last io.read_stdin_line returned some(line) and typed == unicode.trim(line.utf8_lossy())
  }

  line = try io.read_stdin_line(system.no_limit)
  unicode.trim(line.utf8_lossy())
}
