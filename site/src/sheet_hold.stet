// Today's sheet moves on at midnight, but a sheet that's being typed in is held on its day.
//
// A hold begins when they type, or when their unsaved typing is put back in the form. It ends when
// they save, or go to another day or screen. If they erase all of their typing, it ends
// `time_to_retype` after their last key.
import form_state
import router
import time { Date }
import ../../src/readings { Sheet }

pub const form_id = "sheet"

// Someone who has erased their only figure is probably about to type it again.
const time_to_retype = 2m

var lately_typed_on: Date? = none

// The form calls these two itself. If it called a handler of its parent's after a save, the page
// would take that for a second save, and after a lost reply and a reload would say that the sheet
// may not have been saved.
pub action note_typing(day: Date) {
  restart if running

  @lately_typed_on = day
  await sleep(time_to_retype)
  @lately_typed_on = none
}

pub fn note_save() { @lately_typed_on = none }

// Draws `shown` with the sheet that's held, or else with `answer`, which is the latest that the
// server has sent. `chosen_day` is the screen's parameter, which the address follows.
pub view SheetHold(edit chosen_day: Date?, answer: Sheet, shown: view(Sheet)) {
  var held: Sheet? = none
  var day_chosen_by_hold: Date? = none

  // The answer is for another day if it was asked for before the hold began, or today has gone
  // back.
  live sheet = match @held {
    some(it) if it.day != answer.day and not has_left(it.day) => it
    else => answer
  }

  live is_held = form_state.is_dirty(form_id) or @lately_typed_on == @sheet.day

  task keep_the_sheet {
    restart on @is_held, @sheet

    @held = if @is_held { @sheet } else { none }
  }

  task keep_the_address {
    restart on @is_held, form_state.is_dirty(form_id), @chosen_day

    if @is_held { pin_the_day() } else { unpin_the_day() }
  }

  // With its day in the address, the hold lasts through a reload.
  fn pin_the_day() {
    if @chosen_day != @sheet.day {
      (@chosen_day, @day_chosen_by_hold) = (@sheet.day, @sheet.day)
    }

    // This calls off any move to another day that's still loading.
    router.replace("/readings?day={@sheet.day}")
  }

  // Today's sheet can then move on again, but an earlier day that they chose stays.
  fn unpin_the_day() {
    if @chosen_day == @day_chosen_by_hold or @chosen_day == @sheet.today { @chosen_day = none }
    @day_chosen_by_hold = none
  }

  shown(@sheet)
}

// This asks the address itself, since `chosen_day` can lag behind that during a move.
fn has_left(day: Date) -> Bool { router.query("day") != "{day}" }
