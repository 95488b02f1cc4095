// The state of the interface, and what the coordinator can do to it.
import io
import ./day { Booking, Day }
import ./explain
import ./files { Folder }
import ./forms { DayForm, PersonForm, Problem }
import ./previews {
  Preview, TurnedAway, headcount, may_keep, preview_cancellation, preview_confirmation,
  preview_joining, preview_plan, preview_removal, preview_revision, preview_signup, preview_undo,
  preview_waiting_revision,
}
import ./printouts { StrayNote }

part saving

pub type Form = day(DayForm) | person(PersonForm, Subject)

// Who a form is about. A newcomer who has been turned away is offered the waiting list.
pub type Subject = newcomer | turned_away | booked(index: Size) | waiting(position: Size)

// It can't be copied, so the interface can't put back an earlier day.
pub unique type App {
  pub readonly folder: Folder,
  pub readonly day: Day?,
  // A row of the running order, which has one for each slot.
  pub selected: Size = 0,
  // A row of the waiting list, while that's shown in place of the running order.
  pub selected_waiting: Size? = none,
  // A form stays here during its preview, so that going back finds it as it was typed.
  pub form: Form? = none,
  pub readonly preview: Preview? = none,
  // The booking that the last saved cancellation removed, until that's taken back.
  pub readonly canceled: Booking? = none,
  // Why that can't be taken back, while a dialog says so.
  pub readonly undo_refusal: Text? = none,
  // Why the open form or preview wasn't accepted.
  pub readonly problem: Text = "",
  // What the last change did, and any of the `stray_reports` since.
  pub readonly notice: Text = "",
  // All that this run has said of the stray notes that it deleted.
  pub readonly stray_reports: List<Text> = [],
  // A save failed, and day.json may have its change instead of `day`.
  pub readonly is_record_in_doubt: Bool = false,
  // Why the running order and the notes are behind the saved day, if they are.
  pub readonly publishing_failure: Text? = none,
  // The names that the notes had before each change that hasn't been published yet.
  earlier_notes: Set<Text> = Set(),
}
  // A preview is never out of date.
  claim if @preview is some(shown) { @day is some(current) and shown.follows(current) }
  // What an undo previews is the cancellation that's on offer.
  claim if @preview is some(shown) and shown.change is :undo(_, canceled) {
    @canceled is some(was) and canceled.start == was.start and canceled.has_details_of(was)
  }
  // A cancellation is on offer from when it's saved until it's taken back, or another is saved.
  claim every pub method {
    if old @day is some(was) and old @preview is some(shown) and @day != was {
      match shown.change {
        :cancellation(index) => @canceled == was.bookings.get(index)
        :undo(_, _) => @canceled is none
        else => @canceled == old @canceled
      }
    } else {
      @canceled == old @canceled
    }
  }
  // Nobody is brought back twice: counting whoever is on offer, only a newcomer adds a person.
  claim every pub method {
    (old @preview is some(shown) and shown.change is :signup(_) | :joining(_))
      or headcount(@day, @canceled) <= headcount(old @day, old @canceled)
  }
  // Once there's a day, only accepting a preview changes it.
  claim every pub method except [accept, accept_and_confirm] {
    old @day is none or @day == old @day
  }
  // The day that it changes to is the previewed one, and breaks no promise.
  claim every pub method {
    @day == old @day or (@day is some(now) and may_keep(old @day, old @preview, now))
  }
  // The day changes only if it has been saved, and a day that has been saved is the one that's
  // kept.
  claim every pub method {
    @folder == old @folder
      and (@day == old @day or any files.save(_, saved) returned _ { @day == saved })
      and every files.save(folder, saved) returned _ { folder == @folder and @day == saved }
  }
  // After a save fails, the kept day is found in the folder or saved again, or else there's a
  // warning. One that's refused for a moved folder has written nothing.
  claim every pub method {
    not files.save failed io.Error(_)
      or @day is none
      or @is_record_in_doubt
      or last files.save returned _
      or (last files.load(@folder.path) returned found and found == @day)
  }
  // Only a save that succeeds ends that warning.
  claim every pub method {
    not old @is_record_in_doubt or @is_record_in_doubt or files.save returned _
  }

pub fn App.new(folder: Folder, saved: Day?) -> App {
  claim result.folder == folder and result.day == saved and result.preview is none
  claim result.canceled is none

  var app = App { folder, day: saved }

  // The last run may have stopped between saving the day and writing its notes.
  if saved is none { app.form = :day(DayForm {}) } else { app.publish() }
  app
}

pub fn App.current(self) -> read Day {
  @day else panic("only the form that sets up the day is offered until there is one")
}

pub fn App.has_dialog(self) -> Bool {
  @form is not none or @preview is not none or @undo_refusal is not none
}

pub fn App.start_signup(edit self) { @form = :person(PersonForm {}, :newcomer) }

pub fn App.start_replanning(edit self) { @form = :day(DayForm.of(@current())) }

// Returns the position of the booking in the selected slot, or none if that's open.
pub fn App.selected_booking(self) -> Size? {
  rows = @current().rows()
  if rows.is_empty() { return none }  // In an edited day.json, every block may be too short.
  rows[@selected].holder
}

pub fn App.start_editing(edit self, index: Size) {
  claim @form is some(:person(_, subject)) and subject == :booked(index)

  form = PersonForm.of(@current().bookings[index].request, @current().layout)
  @form = :person(form, :booked(index))
}

pub fn App.start_editing_waiting(edit self, position: Size) {
  claim @form is some(:person(_, subject)) and subject == :waiting(position)

  form = PersonForm.of(@current().waiting[position], @current().layout)
  @form = :person(form, :waiting(position))
}

pub fn App.start_confirming(edit self, index: Size) {
  claim @preview is some(shown) and shown.change == :confirmation(index)

  @preview = preview_confirmation(@current(), index)
}

pub fn App.start_canceling(edit self, index: Size) {
  claim @preview is some(shown) and shown.change == :cancellation(index)

  @preview = preview_cancellation(@current(), index)
}

pub fn App.start_undoing(edit self) {
  // The Day's own answer is the one that's shown, so it's refused only if the Day has no room.
  claim if old @day is some(current)
      and old @canceled is some(offered)
      and offered.respelled(current.layout) returns returning
      and current.take_back(returning) returns found {
    @preview is some(shown) and shown.change is :undo(_, _) and shown.after == found
  }

  was = @canceled else panic("only a cancellation that's on offer is taken back")
  @preview = preview_undo(@current(), was) catch refusal {
    @undo_refusal = refusal.message
    return
  }
}

pub fn App.start_removing(edit self, position: Size) {
  claim @preview is some(shown) and shown.change == :removal(position)

  @preview = preview_removal(@current(), position)
}

// Closes the preview if there is one, and otherwise the form or the refusal.
pub fn App.go_back(edit self) {
  (@problem, @undo_refusal) = ("", none)
  if @preview is none { @form = none } else { @preview = none }
}

pub fn App.submit(edit self) {
  // Whatever preview there is for the open form is the one that's shown.
  claim if old @day is some(current) and old @form is some(submitted) {
    match submitted {
      :day(form) => if preview_plan(current, form) returns found { @preview == found }
      :person(form, :newcomer | :turned_away) => if preview_signup(current, form) returns found {
        @preview == found
      }
      :person(form, :booked(index)) => if preview_revision(current, index, form) returns found {
        @preview == found
      }
      :person(form, :waiting(position)) => if preview_waiting_revision(
        current, position, form,
      ) returns found {
        @preview == found
      }
    }
  }

  @problem.clear()
  {
    match @form else panic("only an open form is submitted") {
      :day(form) if @day is not none => @preview = preview_plan(@current(), form)
      :day(form) => @keep(Day.new(form.heading(), form.layout()), "The day is set up.")
      :person(form, :newcomer | :turned_away) => @preview = preview_signup(@current(), form)
      :person(form, :booked(index)) => @preview = preview_revision(@current(), index, form)
      :person(form, :waiting(position)) => {
        @preview = preview_waiting_revision(@current(), position, form)
      }
    }
  } catch e {
    match e {
      Problem(problem) => @problem = problem.message
      TurnedAway(refusal) => {
        @problem = refusal.message
        if edit @form is some(:person(_, subject)) { subject = :turned_away }
      }
    }
  }
}

pub fn App.start_joining(edit self) {
  claim if old @day is some(current)
      and old @form is some(:person(typed, _))
      and preview_joining(current, typed) returns found {
    @preview == found
  }

  some(:person(form, :turned_away)) = @form else panic("only someone who's turned away may join")
  @problem.clear()
  @preview = preview_joining(@current(), form) catch problem {
    @problem = problem.message
    return
  }
}
