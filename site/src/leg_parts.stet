// What the screens that show legs share.
import editing { Draft }
import icons { Icon }
import ../../share/transport { Mode, Service }
import ./layout { Field }
import ./weekdays { WeekdayPicker }

pub view ModeIcon(mode: Mode) {
  match mode {
    :road => <Icon name={icons.truck}/>
    :rail => <Icon name={icons.train_front}/>
    :sea => <Icon name={icons.ship}/>
    :air => <Icon name={icons.plane}/>
    :sorting => <Icon name={icons.warehouse}/>
    :delivery => <Icon name={icons.house}/>
  }
}

pub view ServiceFields(edit service: Draft<Service>) {
  <Field label="Name" value={edit @service.name} placeholder="Night ferry to the islands" required/>
  <div class="pair">
    <label>
      "Kind"
      <select value={edit @service.mode}>
        for mode in Mode.all { <option value={mode}>{mode.title}</option> }
      </select>
    </label>
    <Field
      label="Days it takes"
      type="number"
      value={edit @service.days}
      placeholder="0 for the same day"
      required
    />
  </div>
  <WeekdayPicker legend="Departs on" days={edit @service.departs}/>
}
