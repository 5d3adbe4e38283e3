// The sheet on which a hydrologist enters a day's readings.
import drafts
import editing { Draft }
import fields
import form_state
import icons { Icon }
import locale
import router
import time { Date }
import extra/data_table
import widgets/toasts
import ../../share/bands { Level, Metres }
import ../../src/readings { Entry, Gauge, Sheet }
import ./layout { Shell }
import ./sheet_hold { SheetHold }
import ./wording

// A river can move further than this in a day, but a misplaced decimal point is likelier.
const suspicious_change: Metres = 1

data Row { position: Size, name: Text, river: Text }
Row is fields.Fields

view ReadingsScreen(edit day: Date? = none) at "/readings" in Shell {
  live answer = await Server.readings.sheet(@day)

  <title>"Readings"</title>
  <SheetHold chosen_day={edit @day} answer={@answer}>
    view shown(sheet) {
      read_count = sheet.entries.count(entry => entry.level is not none)
      <header>
        <hgroup>
          <h1>"Readings"</h1>
          <p>"{locale.date(sheet.day, :full)} · {read_count} of {sheet.entries.size} saved"</p>
        </hgroup>
        <DayPicker day={sheet.day} today={@answer.today}/>
      </header>
      <ZoneNotice time_zone={@answer.time_zone}/>
      <SheetForm sheet={sheet} key={sheet.day}/>
    }
  </SheetHold>
}

view DayPicker(day: Date, today: Date) {
  <div class="row">
    if day.plus_days(-1) is some(previous) {
      <a class="button icon" href="/readings?day={previous}" aria-label="Previous day">
        <Icon name={icons.chevron_left}/>
      </a>
    }
    <input
      type="date"
      aria-label="Day"
      max="{today}"
      disabled={form_state.is_dirty(sheet_hold.form_id)}
      value={day}
      on.change={router.replace("/readings?day={value}")}
    />
    if day < today and day.plus_days(1) is some(next) {
      <a class="button icon" href="/readings?day={next}" aria-label="Next day">
        <Icon name={icons.chevron_right}/>
      </a>
      <a class="button" href="/readings">"Today"</a>
    }
  </div>
}

view ZoneNotice(time_zone: Str) {
  if locale.zone_name() is some(own) and own != time_zone {
    <div class="alert row">
      <p>"For everyone, a new day starts at midnight in {time_zone}."</p>
      <button class="small end" on.click={await Server.readings.set_time_zone(own)}>
        "Use {own}"
      </button>
    </div>
  }
}

view SheetForm(sheet: Sheet) {
  var draft = Draft.of(sheet.entries)
  live rows = List.filled_by(sheet.gauges.size, position => Row {
    position,
    name: sheet.gauges[position].name,
    river: sheet.gauges[position].river,
  })

  live columns = [
    data_table.column("name", "Station"),
    data_table.column("river", "River"),
    data_table.column("previous", "Reading before", has_data: false),
    data_table.column("level", "Level (m)", width: 170, cell_class: "wrap", has_data: false),
    data_table.column("band", "Band and change", width: 340, cell_class: "wrap", has_data: false),
  ]
  live table = data_table.table(@rows, row => row.name, @columns)

  // Moving to another day is one click, and would leave a morning's typing behind.
  task ask_first {
    run while form_state.is_dirty(sheet_hold.form_id)

    await router.ask_before_leaving("Leave without saving these readings?")
  }

  <form
    id={sheet_hold.form_id}
    edits={edit @draft}
    key={sheet.day}
    on.input={sheet_hold.note_typing(sheet.day)}
    on.submit={
      await Server.readings.save(sheet.day, form)
      sheet_hold.note_save()
      toasts.show("The readings are saved.", kind: :success)
    }
  >
    <drafts.Autosave name="readings {sheet.day}"/>
    <data_table.Table table={@table} label="Readings" empty="There are no stations to read yet.">
      view cell(row, field) {
        gauge = sheet.gauges.get(row.position) else return
        i = @draft.find_where(entry => entry.station_id.value() == gauge.station_id) else return
        match field {
          "previous" => <PreviousReading gauge={gauge}/>
          "level" => <input
            class="short number"
            aria-label="Level at {gauge.name}"
            autocomplete="off"
            value={edit @draft[i].level}
          />
          "band" => <Preview gauge={gauge} level={@draft[i].level.value()}/>
          else => "{@table.cell_text(row, field)}"
        }
      }
    </data_table.Table>
    // What's typed is in the draft, so it's saved whichever page it's on.
    if @table.page_count > 1 { <data_table.Footer table={@table}/> }
    <UnseenProblems
      entries={edit @draft}
      gauges={sheet.gauges}
      names_shown={@table.page.map(row => row.record.name)}
    />
    if not sheet.gauges.is_empty() {
      <footer><button class="primary">"Save the readings"</button></footer>
    }
  </form>
}

// Points out what would stop the save, where it has no row on the screen to do so.
view UnseenProblems(
  edit entries: Draft<List<Entry>>,
  gauges: List<Gauge>,
  names_shown: List<Text>,
) {
  live names = Map.of(gauges, gauge => (gauge.station_id, gauge.name))

  for i, entry in @entries {
    typed = entry.level.text()
    if @names.get(entry.station_id.text()) is some(name) {
      if entry.level.value() is none and not typed.is_blank() and not names_shown.has(name) {
        <p class="alert warning">"Check the level at {name}, on another page."</p>
      }
    } else {
      <div class="alert warning row">
        <p>"You typed “{typed}” for a station that has since been retired."</p>
        <button type="button" class="small end" on.click={_ = @entries.remove(i)}>
          "Leave it out"
        </button>
      </div>
    }
  }
}

view PreviousReading(gauge: Gauge) {
  if gauge.previous is some(previous) {
    <span>
      {wording.metres(previous.level)}
      <span class="muted">" on {locale.date(previous.day, :month_and_day)}"</span>
    </span>
  } else {
    <span class="muted">"None"</span>
  }
}

view Preview(gauge: Gauge, level: Level?) {
  typed = level else return

  <span class="preview">
    <span class="badge">{wording.band_name_at(gauge.bands, typed)}</span>
    if gauge.previous is some(previous) {
      change = wording.change(previous.level, typed)
      if (typed - previous.level).abs() > suspicious_change {
        <span class="warning">" {change}. Is that right?"</span>
      } else {
        <span class="muted">" {change}"</span>
      }
    }
  </span>
}
