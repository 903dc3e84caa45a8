// How lessons, dates and standings are written, wherever they appear.
import locale
import ../../share/plant_time
import ../../share/severity { Severity }

pub fn lesson_code(number: Int) -> Text { "L-{number.zero_pad(3)}" }

pub view When(moment: Moment) {
  <time>{locale.date_time(moment, zone: plant_time.zone)}</time>
}

pub view SeverityBadge(severity: Severity) {
  <span class="severity severity-{severity.name}">{severity.label}</span>
}
