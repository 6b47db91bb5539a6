// Planned maintenance. A window is only a plan, so it never changes what's known of a machine.
import ./names { Name }

// Both lists are sorted, without repeats.
pub data Window {
  components: List<Name>,
  starts_at: Moment,
  ends_at: Moment,
  accepts_outage: List<Name>,
  booked_by: Text,
}

// Windows by name. One can have thousands of names, so they're shared and not copied.
pub type Schedule = Map<Name, Frozen<Window>>

pub fn Window.has_ended(self, now: Moment) -> Bool { @ends_at <= now }

pub fn Window.is_open(self, moment: Moment) -> Bool { @starts_at <= moment < @ends_at }

// The windows that are open at one moment, in order of name, and the components that they name.
pub data OpenWindows { names: List<Name> = [], components: Set<Name> = Set() }

pub spec fn is_open_at(schedule: Schedule, moment: Moment, name: Name) -> Bool {
  schedule.get(name) is some(window) and window.starts_at <= moment < window.ends_at
}

// Whether a window that's open names the component.
pub spec fn is_out(schedule: Schedule, moment: Moment, component: Name) -> Bool {
  any name, window in schedule {
    is_open_at(schedule, moment, name) and window.components.has(component)
  }
}

pub fn open_at(schedule: Schedule, moment: Moment) -> OpenWindows {
  claim every name: Name { result.names.has(name) == is_open_at(schedule, moment, name) }
  claim every name: Name {
    result.components.has(name) == is_out(schedule, moment, name)
  }

  open = schedule.keys().filter(name => schedule[name].is_open(moment)).sorted()
  OpenWindows { components: Set.of(open.flat_map(name => schedule[name].components)), names: open }
}
