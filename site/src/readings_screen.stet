// The sheet on which a hydrologist enters a day's readings.
import drafts
import editing { Draft }
import fields
import form_state
import icons { Icon }
import locale
import router
import time { Date }
import extra/data_table
import widgets/toasts
import ../../share/bands { Level, Metres }
import ../../src/readings { Entry, Gauge, Sheet }
import ./layout { Shell }
import ./wording

// A river can move further than this in a day, but a misplaced decimal point is likelier.
const suspicious_change: Metres = 1

data Row { position: Size, name: Text, river: Text }
Row is fields.Fields

// Someone who has erased their only figure is probably about to type it again.
const time_to_retype = 2m
var lately_typed_on: Date? = none

action note_typing(day: Date) {
  restart if running

  @lately_typed_on = day
  await sleep(time_to_retype)
  @lately_typed_on = none
}

// Today's sheet moves on at midnight, but a sheet that's being typed in is held on its day. That
// day goes in the address, so the hold lasts through a reload, and ends if they go elsewhere.
view ReadingsScreen(edit day: Date? = none) at "/readings" in Shell {
  live answer = await Server.readings.sheet(@day)
  var held: Sheet? = none
  var day_to_drop: Date? = none  // This is only in the address because it's held.

  // The answer is for another day if it was asked for before the hold, or today has gone back.
  live sheet = match @held {
    some(it) if it.day != @answer.day and router.query("day") == "{it.day}" => it
    else => @answer
  }

  live is_in_use = form_state.is_dirty("sheet") or @lately_typed_on == @sheet.day
  live read_count = @sheet.entries.count(entry => entry.level is not none)

  task keep_the_sheet {
    restart on @is_in_use, @sheet

    @held = if @is_in_use { @sheet } else { none }
  }

  task hold_the_day {
    restart on @is_in_use, form_state.is_dirty("sheet"), @day

    if @is_in_use {
      if @day != @sheet.day { (@day, @day_to_drop) = (@sheet.day, @sheet.day) }

      // This calls off any move to another day that's still loading.
      router.replace("/readings?day={@sheet.day}")
    } else {
      if @day == @day_to_drop or @day == @sheet.today { @day = none }
      @day_to_drop = none
    }
  }

  <title>"Readings"</title>
  <header>
    <hgroup>
      <h1>"Readings"</h1>
      <p>"{locale.date(@sheet.day, :full)} · {@read_count} of {@sheet.entries.size} saved"</p>
    </hgroup>
    <DayPicker day={@sheet.day} today={@answer.today}/>
  </header>
  <ZoneNotice time_zone={@answer.time_zone}/>
  <SheetForm sheet={@sheet} key={@sheet.day}/>
}

view DayPicker(day: Date, today: Date) {
  <div class="row">
    if day.plus_days(-1) is some(previous) {
      <a class="button icon" href="/readings?day={previous}" aria-label="Previous day">
        <Icon name={icons.chevron_left}/>
      </a>
    }
    <input
      type="date"
      aria-label="Day"
      max="{today}"
      disabled={form_state.is_dirty("sheet")}
      value={day}
      on.change={router.replace("/readings?day={value}")}
    />
    if day < today and day.plus_days(1) is some(next) {
      <a class="button icon" href="/readings?day={next}" aria-label="Next day">
        <Icon name={icons.chevron_right}/>
      </a>
      <a class="button" href="/readings">"Today"</a>
    }
  </div>
}

view ZoneNotice(time_zone: Str) {
  if locale.zone_name() is some(own) and own != time_zone {
    <div class="alert row">
      <p>"For everyone, a new day starts at midnight in {time_zone}."</p>
      <button class="small end" on.click={await Server.readings.set_time_zone(own)}>
        "Use {own}"
      </button>
    </div>
  }
}

view SheetForm(sheet: Sheet) {
  var draft = Draft.of(sheet.entries)
  live rows = List.filled_by(sheet.gauges.size, position => Row {
    position,
    name: sheet.gauges[position].name,
    river: sheet.gauges[position].river,
  })

  live columns = [
    data_table.column("name", "Station"),
    data_table.column("river", "River"),
    data_table.column("previous", "Reading before", has_data: false),
    data_table.column("level", "Level (m)", width: 170, cell_class: "wrap", has_data: false),
    data_table.column("band", "Band and change", width: 340, cell_class: "wrap", has_data: false),
  ]
  live table = data_table.table(@rows, row => row.name, @columns)

  // Moving to another day is one click, and would leave a morning's typing behind.
  task ask_first {
    run while form_state.is_dirty("sheet")

    await router.ask_before_leaving("Leave without saving these readings?")
  }

  <form
    id="sheet"
    edits={edit @draft}
    key={sheet.day}
    on.input={note_typing(sheet.day)}
    on.submit={
      await Server.readings.save(sheet.day, form)
      @lately_typed_on = none
      toasts.show("The readings are saved.", kind: :success)
    }
  >
    <drafts.Autosave name="readings {sheet.day}"/>
    <data_table.Table table={@table} label="Readings" empty="There are no stations to read yet.">
      view cell(row, field) {
        gauge = sheet.gauges.get(row.position) else return
        i = @draft.find_where(entry => entry.station_id.value() == gauge.station_id) else return
        match field {
          "previous" => <PreviousReading gauge={gauge}/>
          "level" => <input
            class="short number"
            aria-label="Level at {gauge.name}"
            autocomplete="off"
            value={edit @draft[i].level}
          />
          "band" => <Preview gauge={gauge} level={@draft[i].level.value()}/>
          else => "{@table.cell_text(row, field)}"
        }
      }
    </data_table.Table>
    // What's typed is in the draft, so it's saved whichever page it's on.
    if @table.page_count > 1 { <data_table.Footer table={@table}/> }
    <UnseenProblems
      entries={edit @draft}
      gauges={sheet.gauges}
      names_shown={@table.page.map(row => row.record.name)}
    />
    if not sheet.gauges.is_empty() {
      <footer><button class="primary">"Save the readings"</button></footer>
    }
  </form>
}

// Points out what would stop the save, where it has no row on the screen to do so.
view UnseenProblems(
  edit entries: Draft<List<Entry>>,
  gauges: List<Gauge>,
  names_shown: List<Text>,
) {
  live names = Map.of(gauges, gauge => (gauge.station_id, gauge.name))

  for i, entry in @entries {
    typed = entry.level.text()
    if @names.get(entry.station_id.text()) is some(name) {
      if entry.level.value() is none and not typed.is_blank() and not names_shown.has(name) {
        <p class="alert warning">"Check the level at {name}, on another page."</p>
      }
    } else {
      <div class="alert warning row">
        <p>"You typed “{typed}” for a station that has since been retired."</p>
        <button type="button" class="small end" on.click={_ = @entries.remove(i)}>
          "Leave it out"
        </button>
      </div>
    }
  }
}

view PreviousReading(gauge: Gauge) {
  if gauge.previous is some(previous) {
    <span>
      {wording.metres(previous.level)}
      <span class="muted">" on {locale.date(previous.day, :month_and_day)}"</span>
    </span>
  } else {
    <span class="muted">"None"</span>
  }
}

view Preview(gauge: Gauge, level: Level?) {
  typed = level else return

  <span class="preview">
    <span class="badge">{wording.band_name_at(gauge.bands, typed)}</span>
    if gauge.previous is some(previous) {
      change = wording.change(previous.level, typed)
      if (typed - previous.level).abs() > suspicious_change {
        <span class="warning">" {change}. Is that right?"</span>
      } else {
        <span class="muted">" {change}"</span>
      }
    }
  </span>
}
