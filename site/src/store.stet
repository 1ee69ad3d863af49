// Keeps the job in the browser, and decides when this tab may write there.
//
// A tab can't tell how late it's hearing of another's saves, so it writes in just these cases:
// - `save_change`: she has changed the job here. That's a new revision, and goes to both copies.
// - `save_better_plan`: a replan has found other steps, which counts as a change of hers.
// - `save_plan_for_change`: the planner has finished with a change that she made here. That's no
//   new revision, so it can't outrank what she has since done in another tab.
// - `recover_copy_without_revision`: what an earlier version saved has come back after a crash.
//
// A save that can't be read may be all that she has, so no plan replaces it.
import storage
import ./examples { Example }
import ./rules/job { Job }
import ./saving { Saved, read_saved }

const key = "job"

// Where the job on show was last changed.
type Source = before_opening | this_tab | other_tab

// `on.outside_change` runs when either copy is changed by another tab, or comes back after a crash.
pub helper job_store(on.outside_change) {
  live main_copy = storage.slot(
    key,
    Saved(Example.server_room.job()),
    from_text: read_saved,
    shows_notice: false,
    on.outside_change: on.outside_change(),
  )

  // A browser that's killed can lose a minute of the main copy, but it recovers this area. It's
  // only a copy, so that earlier versions of the page and this one all keep the job in one place.
  live crash_copy = storage.slot(
    key,
    Saved(Example.server_room.job()),
    from_text: read_saved,
    area: :unsent,
    shows_notice: false,
    on.outside_change: {
      recover_copy_without_revision()
      on.outside_change()
    },
  )

  var source = Source.before_opening

  // What the main copy held just before this tab last tried to write it.
  var text_before_writing: Text? = none

  pub live is_unreadable = @main_copy.is_unreadable

  // True from a failed write until one succeeds.
  pub live has_unsaved_work = @main_copy.has_failed

  pub fn latest_job() -> Job {
    latest().restore() else panic("it was checked as it was read")
  }

  // The crash copy is ahead after a crash, and either one may be while another tab is saving.
  fn latest() -> Saved {
    is_ahead = @crash_copy.value.revision > @main_copy.value.revision
    if is_ahead and not @is_unreadable { @crash_copy.value } else { @main_copy.value }
  }

  // Runs `on.outside_change` at once, if there's a save that this tab hasn't heard of yet.
  pub fn catch_up() {
    @main_copy.read_again()
    @crash_copy.read_again()
  }

  // The save that has to replace the job on show, if any. A tab with unsaved work keeps its own.
  pub fn take_news(shown: Job) -> Saved? {
    saved = latest()
    if @has_unsaved_work or saved == Saved(shown, saved.revision) { return none }
    @source = :other_tab
    saved
  }

  pub fn save_change(changed: Job) {
    saved = Saved(changed, max(@main_copy.value.revision, @crash_copy.value.revision) + 1)
    write_main_copy(saved)
    if not @has_unsaved_work { @crash_copy.set(saved) }
    @source = :this_tab
  }

  pub fn save_better_plan(replanned: Job) {
    if not @is_unreadable { save_change(replanned) }
  }

  // If she has gone on in another tab by now, the crash copy has that, at a higher revision.
  pub fn save_plan_for_change(planned: Job) {
    if not @is_unreadable and @source == :this_tab {
      write_main_copy(Saved(planned, latest().revision))
    }
  }

  // A tab with unsaved work follows no other, so it mustn't replace what one has saved meanwhile.
  fn write_main_copy(saved: Saved) {
    text = Storage.get(:local, key)
    if @has_unsaved_work and text is not none and text != @text_before_writing { return }
    @text_before_writing = text
    @main_copy.set(saved)
  }

  // Such a copy can't outrank the main one, so it has to replace it. Another tab would have saved
  // the main copy first, so a crash copy that's the first news has come back after a crash.
  fn recover_copy_without_revision() {
    if @crash_copy.found is some(recovered)
        and @source == :before_opening
        and (recovered.revision, @main_copy.value.revision) == (0, 0)
        and recovered != @main_copy.value {
      @main_copy.set(recovered)
    }
  }
}
