// Sessions on a terminal, which has menus and a line editor.
import time { Date }
import extra/tui
import server/scenarios { HostProcess, becomes_true, read_file, start_command, wait }
import ../main {
  accepted_for_tuesday, after_friday, after_weekend, each_answer, january, lab, on, saved_north,
  session, too_old, with_north,
}

const up = "\u{1b}[A"
const down = "\u{1b}[B"
const escape = "\u{1b}"
const ctrl_c = "\u{3}"
const ctrl_d = "\u{4}"

fn screen(app: HostProcess) -> Text {
  var pane = tui.Pane.new(80, 24, 0)
  _ = pane.push(app.terminal_output().bytes)
  pane.frame(0).text()
}

// Types the keys, and waits for the screen to show the text.
fn press(app: HostProcess, keys: Str, expected: Str) {
  app.type_text(keys)
  _ = becomes_true(2s, () => screen(app).contains(expected))
  expect screen(app).contains(expected)
}

fn open_north(date: Date) -> HostProcess {
  app = start_command(on(date), has_terminal: true)
  press(app, "", "Add a basin")
  press(app, "\r", "Back to the basins")
  app
}

test "on a terminal, Up recalls yesterday's reading, and a capped plan is confirmed"
    with scenarios {
  with_north(() => {
    _ = session(january(4), "1,1,{too_old},y")
    app = open_north(january(5))
    press(app, "\r", "Aeration volume, m³ [4000]:")
    press(app, "\r{up}", "Mixed-liquor solids, mg/L: 5000")
    press(app, "\r{up}\r{up}\r{up}\r\r\r", "Accept this capped plan?")
    press(app, "y\r", "Accepted: run the pump for 145 minutes on 2027-01-06.")
    press(app, escape, "Add a basin")
    press(app, "{down}{down}\r", "Quit")
    expect app.wait_for_exit(1s) == 0
  })
}

test "on a terminal, Up recalls the day's own reading and then earlier ones" with scenarios {
  with_north(() => {
    for day in [4, 2, 5, 3] {
      _ = session(january(day), "1,1,{lab(volume: "400{day}")},60,120")
    }

    (today, keys) = each((4, "\r"), (5, "{down}\r"))
    app = open_north(january(today))
    press(app, keys, "Aeration volume, m³ [4004]:")
    for day in [4, 3, 2] { press(app, up, "[4004]: 400{day}") }

    // Spaces around an answer are ignored.
    press(app, " \r", "Mixed-liquor solids")
  })
}

test "on a terminal, only y or yes accepts a capped plan" with scenarios {
  with_north(() => {
    _ = session(january(4), "1,1,{too_old},n")
    app = open_north(january(4))
    press(app, "{down}{down}\r", "Accept this capped plan?")

    // Enter by itself answers nothing, even once the question has been up for a while.
    wait(1s)
    app.type_text("\r")
    wait(1s)
    expect not screen(app).contains("Accepted") and not screen(app).contains("Declined")

    (answer, accepted) = each_answer()
    press(app, "{answer}\r", if accepted is none { "Declined" } else { "Accepted" })
    expect accepted_for_tuesday() == accepted
  })
}

test "on a terminal, Ctrl-D or a signal at a question saves nothing" with scenarios {
  with_north(() => {
    _ = session(january(4), "1,1,{too_old},n")
    before = read_file("wasting.json")
    app = open_north(january(4))
    (keys, question) = each(("\r9000\r", "Mixed-liquor"), ("{down}{down}\r", "Accept this capped"))
    press(app, keys, question)
    if each(true, false) {
      app.signal(:term)
      expect app.wait_for_exit(10s) == 143
    } else if question == "Mixed-liquor" {
      app.type_text(ctrl_d)
      expect app.wait_for_exit(1s) == 1
    } else {
      press(app, ctrl_d, "Canceled.")
    }

    expect read_file("wasting.json") == before
  })
}

test "Ctrl-C cancels a question, and quits at a menu" with scenarios {
  with_north(() => {
    _ = session(january(4), "1,1,{too_old},n")
    before = read_file("wasting.json")
    app = open_north(january(4))
    (keys, question) = each(("\r9000\r", "Mixed-liquor"), ("{down}{down}\r", "Accept this capped"))
    press(app, keys, question)
    press(app, ctrl_c, "Canceled.")
    app.type_text(ctrl_c)
    expect app.wait_for_exit(1s) == 0
    expect read_file("wasting.json") == before
  })
}

test "on a terminal, a doubtful entry is saved by a yes, and not by Enter or Ctrl-C"
    with scenarios {
  after_friday(() => {
    before = read_file("wasting.json")
    app = open_north(january(11))
    press(app, "\r", "Aeration volume")
    press(app, "\r3000\r7500\r10\r10000\r\r1200\r", "Save it anyway?")
    wait(1s)
    app.type_text("\r")
    wait(1s)
    expect read_file("wasting.json") == before

    if each(true, false) {
      press(app, "y\r", "Accept this capped plan?")
      expect saved_north().entry_on(january(11))?.pump_minutes == 1200
    } else {
      press(app, each(ctrl_c, ctrl_d, "n\r{ctrl_c}"), "Canceled.")
      expect read_file("wasting.json") == before
    }
  })
}

test "on a terminal, Enter or Ctrl-C doesn't accept a schedule, or say that one ran"
    with scenarios {
  after_weekend(() => {
    before = read_file("wasting.json")
    (day, keys, question) = each(
      (8, "{down.repeat(5)}\r7\r", "Accept this capped schedule?"),
      (11, "\r", "Did the pump run"),
    )
    app = open_north(january(day))
    press(app, keys, question)
    wait(1s)
    app.type_text("\r")
    wait(1s)
    expect not screen(app).contains("Aeration volume")

    if day == 11 and each(true, false) { press(app, "y\r", "Aeration volume") }
    press(app, ctrl_c, "Canceled.")
    expect read_file("wasting.json") == before
  })
}

test "on a terminal, Up recalls a pump-only day's minutes, and skips it for a lab result"
    with scenarios {
  after_weekend(() => {
    app = open_north(january(11))
    press(app, "\r", "Did the pump run")
    press(app, "y\r", "Aeration volume, m³ [4000]:")
    press(app, "\r{up}", "Mixed-liquor solids, mg/L: 3000")
    press(app, "\r{up}\r{up}\r{up}\r\r", "that day [146]:")
    for minutes in [145, 132, 120] { press(app, up, "[146]: {minutes}") }
  })
}

test "a dumb terminal gets numbered menus" with scenarios {
  with_north(() => {
    app = start_command("TERM=dumb {on(january(4))}", has_terminal: true)
    press(app, "", "3. Quit")
    press(app, "1\r1\r{too_old.replace(",", "\r")}\ry\r", "Accepted: run the pump for 132")
  })
}
