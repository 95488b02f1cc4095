// The state of the interface, and what the coordinator can do to it.
import ./day { Day }
import ./forms { DayForm }

pub type Form = day(DayForm)

pub data App {
  day: Day?,
  // A row of the running order, which has one for each slot.
  selected: Size = 0,
  form: Form? = none,
  // Why the last thing that was tried in the open dialog didn't work.
  problem: Text = "",
}

pub fn App.new() -> App { App { day: none, form: :day(DayForm {}) } }

pub fn App.submit(edit self) {
  @problem.clear()
  :day(form) = @form else return
  @set_up(form) catch problem { @problem = problem.message }
}

fn App.set_up(edit self, form: DayForm) {
  @day = Day.new(form.heading(), form.layout())
  @form = none
}
