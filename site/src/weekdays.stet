// Choosing and showing days of the week.
import editing { Draft }
import ../../share/calendar { Weekday, Weekdays }

pub view WeekdayPicker(legend: Str, edit days: Draft<Weekdays>) {
  <fieldset class="weekday-picker">
    <legend>{legend}</legend>
    for day in Weekday.all {
      <label>
        <input type="checkbox" aria-label={day.title} value={day} checked={edit @days}/>
        {day.short}
      </label>
    }
  </fieldset>
}

pub view Week(days: [Weekday]) {
  live names = Weekday.all.filter(day => days.has(day)).map(day => Text(day.short))

  <span class="week" role="img" aria-label={@names.join(", ")}>
    for day in Weekday.all {
      <span class.chosen={days.has(day)}>{day.short.first_bytes(1)}</span>
    }
  </span>
}
