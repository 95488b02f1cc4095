// When the day is saved: at its first setup, when a preview is accepted, and to put it back after a
// save that failed. The running order and the notes are then published from it.
part of app

pub fn App.accept(edit self) {
  claim files.save failed _ or (old @preview is some(shown) and @day == shown.after)

  // Whoever is brought back is as they were, and has their old time if they were confirmed.
  claim if not files.save failed _ and old @preview is some(shown) and shown.change is :undo(_, _) {
    old @canceled is some(was)
      and @day is some(now)
      and now.bookings.last() is some(back)
      and back.has_details_of(was)
      and (not was.is_confirmed or back.start == was.start)
  }

  preview = @preview else panic("only an open preview is accepted")
  proof previews.offered_day_may_be_kept(@current(), preview, preview.after)
  @keep_preview(preview)
}

// Accepts a signup, and fixes the newcomer at the time that it showed.
pub fn App.accept_and_confirm(edit self) {
  claim files.save failed _
    or (old @preview is some(shown)
      and shown.change is :signup(newcomer)
      and @day is some(now)
      and now.confirms(shown.after, newcomer))

  preview = @preview else panic("only an open preview is accepted")
  :signup(index) = preview.change else panic("only a signup is confirmed as it's accepted")
  after = preview.after.confirm(index)
  proof previews.offered_day_may_be_kept(@current(), preview, after)
  @keep_preview(Preview { ..preview, after })
}

fn App.keep_preview(edit self, preview: Preview) {
  proved require may_keep(@day, @preview, preview.after)

  @keep(preview.after, explain.outcome(@current(), preview))
}

// Every change to the day goes through here. One that can't be saved isn't made, and its dialog
// stays open for another try.
fn App.keep(edit self, after: Day, notice: Str) {
  proved require may_keep(@day, @preview, after)

  @save_and_show(after, notice) catch failure {
    match failure {
      files.Moved(moved) => @problem = "{moved}"  // Nothing was written.
      io.Error(e) => {
        @problem = "Couldn't save, so try again before you tell anyone: {e}"
        if @day is not none { @restore_record() }
      }
    }
  }
}

// Fails only if the save does, and then leaves the App as it was.
fn App.save_and_show(edit self, after: Day, notice: Str) {
  proved require may_keep(@day, @preview, after)
  claim before files.save(folder, saved) { folder == old @folder and saved == after }
  claim after files.save returned _ { files.publish(_, after) called }

  files.save(@folder, after)
  if @day is some(was) and @preview is some(shown) {
    @earlier_notes.extend(printouts.notes(was).map(note => note.file_name))
    match shown.change {
      :signup(index) | :revision(index) => @selected = row_of(after, index)
      :cancellation(index) => @canceled = was.bookings[index]
      :undo(index, _) => (@selected, @canceled) = (row_of(after, index), none)
      :new_plan => @selected = 0
      :confirmation(_) | :joining(_) | :waiting_revision(_) | :removal(_) => {}
    }
  }

  (@day, @is_record_in_doubt) = (after, false)
  (@form, @preview, @problem, @notice) = (none, none, "", notice)
  @publish()
}

fn row_of(current: Day, index: Size) -> Size {
  current.rows().find_where(row => row.holder == index) else panic("each booking is in a slot")
}

pub fn App.has_files_to_write(self) -> Bool {
  @is_record_in_doubt or @publishing_failure is not none
}

// Tries again to bring the folder into line with the day.
pub fn App.write_files(edit self) {
  if @is_record_in_doubt { @restore_record() }
  @publish()
}

// A save that fails may still have replaced day.json, so this puts the kept day back.
fn App.restore_record(edit self) {
  claim before files.save(folder, saved) { folder == old @folder and old @day == saved }

  // Most failures, such as a full disk, leave the file as it was.
  if not @is_record_in_doubt and (files.load(@folder.path) catch _ { none }) == @current() {
    return
  }

  @is_record_in_doubt = true
  files.save(@folder, @current()) catch _ { return }
  @is_record_in_doubt = false
}

fn App.publish(edit self) {
  claim before files.publish(folder, published) { folder == old @folder and old @day == published }

  @publishing_failure = none
  var strays = List<StrayNote>()
  files.publish(@folder, @current(), @earlier_notes, edit strays) catch e {
    @publishing_failure = "{e}"
  }

  if @publishing_failure is none { @earlier_notes.clear() }
  if explain.stray_report(@current(), strays) is some(report) {
    @notice = if @notice.is_empty() { report } else { "{@notice} {report}" }
    @stray_reports.push(report)
  }
}
