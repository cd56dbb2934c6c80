// The menus, and what each of their choices does.
import io
import zone { Zone }
import ./basin { Basin }
import ./calendar { Today }
import ./dialog { NoAnswer }
import ./form
import ./plant { Refusal }
import ./report

// Where today's date comes from.
pub type Dates = fixed(Today) | local(Zone)

pub data Session { file: Path, dates: Dates }

table Action | label: Str {
  show_week  | "Show the last seven days"
  set_target | "Set the target sludge age"
  back       | "Back to the basins"
}

pub fn Session.run(self) {
  loop {
    basins = plant.load(@file).basins
    labels = basins.map(basin => heading(basin)) + ["Add a basin", "Quit"]
    choice = dialog.choose("Basin", labels)
    if basins.get(choice) is some(basin) {
      @visit(basin.name)
    } else if choice == basins.size {
      attempt(() => @add_basin())
    } else {
      return
    }
  }
}

fn Session.visit(self, name: Str) {
  loop {
    labels: List<Text> = Action.all.map(action => action.label)
    action = Action.all[dialog.choose(name, labels)]

    // The menu may have been open all night, so the basin and the date are read after it.
    basin = plant.load(@file).find(name) else return
    today = @today()
    match action {
      :show_week => dialog.show(report.of_week(basin, today))
      :set_target => attempt(() => @set_target(basin))
      :back => return
    }
  }
}

// Runs a task that saves, and tells the operator if it didn't.
fn attempt(task: fn() fails Refusal | NoAnswer | plant.Damaged | io.Error) {
  task() catch Refusal(refusal) { Console.print("Not saved. {refusal.message}") }
}

fn Session.add_basin(self) {
  name = form.new_name(plant.load(@file)) else return
  basin = Basin(name, form.target_age(none))
  plant.update(@file, (edit saved) => saved.add(basin))
  Console.print("Added {name}.")
}

fn Session.set_target(self, seen: Basin) {
  var basin = seen
  basin.set_target(form.target_age(seen.target_age))
  @save(seen, basin)
  Console.print("The target for {basin.name} is {report.days(basin.target_age)}.")
}

fn Session.save(self, seen: Basin, changed: Basin) {
  plant.update(@file, (edit saved) => saved.replace(seen, changed))
}

fn Session.today(self) -> Today {
  match @dates {
    :fixed(date) => date
    :local(local) => Today.of(local.to_local(Clock.now()).date) else panic("the clock is far off")
  }
}

fn heading(basin: Basin) -> Text { "{basin.name} (target {report.days(basin.target_age)})" }
